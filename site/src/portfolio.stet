// What is kept between visits to the page. Seals aren't, so a saved design has to run again.
import json { Json }
import ./commission { Commission }
import ./commissions
import ./design { Design }

// Commissions are named by their titles. `honors` has those that some design has passed.
pub data Portfolio { open: Text = "", designs: Map<Text, Design> = Map(), honors: List<Text> = [] }
pub Portfolio is Json

pub fn Portfolio.open_index(self) -> Int {
  commissions.all.find_where(commission => commission.title == @open) else 0
}

// Saved text can be edited by hand, so it isn't trusted to keep within the commission.
pub fn Portfolio.design_for(self, commission: Commission) -> Design {
  claim commission.allows(result) or result == commission.sketch

  if @designs.get(commission.title) is some(saved) and commission.allows(saved) { return saved }
  commission.sketch
}

pub fn Portfolio.honor(edit self, title: Str) {
  if not @honors.has(title) { @honors.push(title) }
}
