// Lets the organizer try the app on a campaign that's already under way.
import calls
import server/backend { Staff, Tx }
import ./sample_story
import ./state { Party, State }

// The organizer runs the sample's parties until they hand them over, so it's all entered under the
// usual rules.
export mutation load(staff: Staff, edit db: State, edit tx: Tx) {
  state.check_organizer(tx)
  if db.has_begun(staff) {
    fail calls.invalid("The sample can only be loaded while there are no parties.")
  }

  for i, name in sample_story.parties {
    db.parties.put(i + 1, Party { name, game_master_id: tx.user_id })
  }

  for chapter in sample_story.chapters {
    invariant db.has_only_new_entries(old db)
    invariant if old db.closings_have_sessions() { db.closings_have_sessions() }

    session = db.add_session(tx, chapter.party, chapter.session)
    for score in chapter.scores {
      invariant db.has_only_new_entries(old db)
      invariant if old db.closings_have_sessions() { db.closings_have_sessions() }

      db.add_entry(tx, session, :score(score))
    }
  }

  for (session, fact) in sample_story.late_entries {
    invariant db.has_only_new_entries(old db)
    invariant if old db.closings_have_sessions() { db.closings_have_sessions() }

    db.add_entry(tx, session, fact)
  }
}
