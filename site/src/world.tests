import ./commissions

test "every drop lands in the same place, whichever viewpoints are used" {
  var still = World.new(commissions.all[0], commissions.all[0].sketch)
  var roving = copy still
  for viewpoint in [Viewpoint.outside, :guest, :outside, :floor] {
    roving.camera.look_from(viewpoint)
    for _ in 0..100 {
      still.step()
      roving.play(1)
    }

    expect roving.station.splashes.size > 100
    expect roving.station.splashes == still.station.splashes
  }
}
