const dismal = Outlook {
  ending: :never_level,
  is_too_heavy: true,
  wet_rugs: [0, 15, 119],
  is_lantern_dark: true,
}

test remarks {
  dismal                                    => ["Too heavy", "Wet at 0°, 45°, 357°", "Lantern dark", "Never settles"]
  Outlook { ..dismal, ending: :tank_dry }   => ["Tank runs dry"]
  Outlook { ending: :level, is_too_light: true, wet_rugs: [1] } => ["Too light", "Wet at 3°"]
  Outlook { ending: :never_level }          => ["Never settles"]
  Outlook { ending: :sealed, puddles: [1] } => ["Should seal"]
}
