// What is kept between visits to the page. Seals aren't, so a saved design has to run again.
import json { Json }
import ./commission { Commission }
import ./commissions
import ./design { Design }
import ./station { Station }

// Commissions are named by their titles. `honors` has those that some design has passed.
pub type Portfolio {
  pub open: Text = "",
  pub designs: Map<Text, Design> = Map(),
  pub readonly honors: List<Text> = [],
}

pub Portfolio is Json

pub fn Portfolio.new() -> Portfolio { Portfolio {} }

// A design that can't be read is left out, so that it doesn't take the rest with it.
pub fn from_text(text: Str) -> Portfolio? {
  saved = json.parse(text) catch _ { return none }
  var readable = saved.tree() catch _ { return none }
  if saved.at("designs").as_object() is some(designs) {
    for member in designs {
      if json.try_decode<Design>(member.value.json()) is none {
        _ = readable.remove_at(["designs", member.name])
      }
    }
  }

  json.try_decode<Portfolio>(readable.json())
}

pub fn Portfolio.open_index(self) -> Int {
  commissions.all.find_where(commission => commission.title == @open) else 0
}

// Saved text can be edited by hand, so it isn't trusted to keep within the commission.
pub fn Portfolio.design_for(self, commission: Commission) -> Design {
  claim commission.allows(result) or result == commission.sketch

  if @designs.get(commission.title) is some(saved) and commission.allows(saved) { return saved }
  commission.sketch
}

// Gives the station's commission its check mark if it has every seal. Nothing else can give one.
pub fn Portfolio.honor(edit self, station: Station) {
  spec has_every_seal = every visit in station.commission.visits {
    station.trial.sealed.has(visit.guests)
  }

  claim every other: Text {
    @honors.has(other)
      == ((old @honors).has(other) or (other == station.commission.title and has_every_seal))
  }

  title = station.commission.title
  if station.has_passed() and not @honors.has(title) { @honors.push(title) }
}
