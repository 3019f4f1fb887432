// A sample campaign, from the duke's death in early autumn to Midwinter. Reaping begins on day 120,
// Embers on 150, Frost on 180 and Longnight on 210.
import ../share/calendar { Day }
import ../share/standings { Note, Points, Score }
import ../share/world { Faction, Place }
import ./entry { EntryId }
import ./fact { Exposure, Fact }
import ./session { Places, Recap, Session, SessionId, Title }
import ./state { PartyName }

pub const parties: List<PartyName> = ["Gilded Oars", "Moths", "Fenwalkers", "Deep Six"]

const oars = 1
const moths = 2
const fenwalkers = 3
const deep_six = 4

pub data Chapter { party: Int, session: Session, scores: List<Score> }

fn chapter(
  party: Int,
  title: Title,
  first_day: Day,
  last_day: Day,
  places: Places,
  recap: Recap,
  scores: List<Score>,
) -> Chapter {
  Chapter { party, session: Session { title, first_day, last_day, places, recap }, scores }
}

fn told(day: Day, faction: Faction, points: Points, place: Place?, note: Note) -> Score {
  Score { day, faction, points, place, note, is_secret: false }
}

fn hidden(day: Day, faction: Faction, points: Points, place: Place?, note: Note) -> Score {
  Score { day, faction, points, place, note, is_secret: true }
}

pub const chapters: List<Chapter> = [
  chapter(
    oars,
    "A Duke's Funeral",
    120,
    123,
    [:harbor, :crown_hill],
    "Hired to row the funeral barge, the party saw who wept, and who was counting ships.",
    [
      told(120, :ashen_court, 9, :crown_hill, "The cousins bar the citadel's gates"),
      told(121, :tide_guild, 8, :harbor, "The Guild buys the harbormaster's debts"),
      told(123, :gull_runners, 3, :harbor, "Brandy comes ashore under the wreaths"),
    ],
  ),
  chapter(
    moths,
    "The Keeper's Oath",
    126,
    131,
    [:old_light],
    "Four novices climbed the tower, and found its keeper gone and its lamp still warm.",
    [
      told(126, :lantern_order, 7, :old_light, "The lamp burns through a three-day gale"),
      told(130, :lantern_order, 4, none, "Pilgrims carry word of a miracle"),
      hidden(131, :gull_runners, 4, :old_light, "The missing keeper signals for smugglers"),
    ],
  ),
  chapter(
    fenwalkers,
    "Eels and Omens",
    134,
    139,
    [:mirefen, :salt_road],
    "The party guided a tax collector into the fen, and very nearly out again.",
    [
      told(134, :reed_clans, 8, :mirefen, "Seven clans swear peace at the eel weir"),
      told(137, :iron_company, 6, :salt_road, "The Company sets up a toll gate"),
      told(139, :ashen_court, -2, none, "The Court's tax chest sinks"),
    ],
  ),
  chapter(
    deep_six,
    "Back Pay",
    142,
    147,
    [:cinderdeep],
    "Sent down to end a strike, the party joined it.",
    [
      told(142, :iron_company, 7, :cinderdeep, "Soldiers take the mine in place of wages"),
      told(146, :tide_guild, 4, :cinderdeep, "The Guild feeds the striking miners"),
      hidden(147, :ashen_court, 5, none, "A cousin promises the Company the duchy"),
    ],
  ),
  chapter(
    oars,
    "Lantern Night",
    150,
    153,
    [:harbor, :old_light],
    "A masked regatta, a stolen ledger and a short swim.",
    [
      told(150, :lantern_order, 3, :harbor, "A thousand lanterns are floated for the duke"),
      told(151, :tide_guild, 3, :harbor, "The Guild's barge wins the regatta"),
      told(153, :gull_runners, 4, :harbor, "The customs ledger goes missing"),
    ],
  ),
  chapter(
    oars,
    "The Customs House",
    160,
    164,
    [:harbor],
    "The party took the ledger back to where it belonged. The building has since burned down.",
    [
      told(161, :tide_guild, -2, :harbor, "The ledger shows two sets of books"),
      told(163, :gull_runners, 2, none, "Ballads are sung about the Gull Queen"),
    ],
  ),
  chapter(
    moths,
    "The Long Road North",
    166,
    172,
    [:salt_road, :crown_hill],
    "The novices carried a flame to the citadel, and were charged a toll on it.",
    [
      told(166, :iron_company, -3, :salt_road, "The toll gate is shamed into opening"),
      told(169, :reed_clans, 6, :salt_road, "Clan guides take over the causeway"),
      told(172, :ashen_court, 4, :crown_hill, "The Court receives the flame in state"),
    ],
  ),
  chapter(
    deep_six,
    "The Ninth Gallery",
    174,
    177,
    [:cinderdeep],
    "Something below has been digging toward the miners.",
    [
      told(175, :iron_company, -3, :cinderdeep, "A patrol doesn't come back up"),
      hidden(177, :lantern_order, 6, :cinderdeep, "The monks seal the gallery, and keep the key"),
    ],
  ),
  chapter(
    fenwalkers,
    "First Ice",
    184,
    189,
    [:mirefen, :salt_road],
    "The fen froze, and for the first time an army could walk on it.",
    [
      told(185, :iron_company, 5, :mirefen, "The Company marches over the ice"),
      told(188, :reed_clans, 5, :mirefen, "The clans know where the ice is thin"),
    ],
  ),
  chapter(
    moths,
    "The Midwinter Truce",
    207,
    210,
    [:harbor, :crown_hill],
    "Every faction came to the Guildhall to feast. The novices found the poison in the third course.",
    [
      told(208, :tide_guild, 9, none, "The Guild hosts the truce"),
      told(210, :ashen_court, -4, :crown_hill, "A cousin is caught in the kitchens"),
      told(210, :lantern_order, 5, none, "The novices are toasted by both sides"),
    ],
  ),
]

// These come last. The scores overturn sessions that have been played by then, and the exposure
// is of the promise that was made in Back Pay.
pub const late_entries: List<(SessionId, Fact)> = [
  (
    SessionId { party: oars, number: 3 },
    :score(told(164, :gull_runners, 5, :harbor, "Smugglers seize the quays during the fire")),
  ),
  (
    SessionId { party: deep_six, number: 2 },
    :score(hidden(176, :iron_company, 4, :salt_road, "The causeway's guides are bought")),
  ),
  (
    SessionId { party: moths, number: 3 },
    :exposure(Exposure {
      secret: EntryId { session: SessionId { party: deep_six, number: 1 }, number: 3 },
      day: 210,
      account: "The cousin in the kitchens has the letter in his boot",
    }),
  ),
]
