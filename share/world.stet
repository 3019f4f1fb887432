// The Saltmarch, a stretch of coast whose duke has died with no heir. These are the factions that
// want it, and the places that they fight over.

pub table Faction | title: Str      | about: Str {
  ashen_court     | "Ashen Court"   | "The dead duke's cousins, still in mourning and still scheming"
  gull_runners    | "Gull Runners"  | "Smugglers who know every creek"
  iron_company    | "Iron Company"  | "Mercenaries who were never paid, and never left"
  lantern_order   | "Lantern Order" | "Monks who keep the lights and the calendar"
  reed_clans      | "Reed Clans"    | "Marsh folk who were here first"
  tide_guild      | "Tide Guild"    | "Shipowners and the bankers behind them"
}

pub table Place | title: Str         | about: Str {
  harbor        | "Greywater Harbor" | "The only deep anchorage on the coast"
  crown_hill    | "Crown Hill"       | "The citadel, and its empty throne"
  salt_road     | "Salt Road"        | "The one dry way inland"
  mirefen       | "Mirefen"          | "Forty miles of reeds and old barrows"
  old_light     | "Old Light"        | "A lighthouse that has never gone out"
  cinderdeep    | "Cinderdeep"       | "Iron mines, dug a little too far"
}
