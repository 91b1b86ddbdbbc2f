// What each of the rules in `State.rules` tests, given the State before a change and after it.
part of state

fn collection_is_untouched(before: State, after: State) -> Bool {
  after.volumes.all_changes(before.volumes, (_, _, _) => false)
    and after.past_numberings.all_changes(before.past_numberings, (_, _, _) => false)
    and readings_are_untouched(before, after)
}

fn new_shelfmarks_are_free(before: State, after: State) -> Bool {
  after.volumes.all_new_values(
    before.volumes,
    volume => volume.details.shelfmark,
    shelfmark => after.volumes.count_by(it => it.shelfmark, shelfmark_key(shelfmark)) == 1,
  )
}

// Grants and transcriptions name leaves by their ids, and are all that decides what a scholar
// reads.
fn readings_are_untouched(before: State, after: State) -> Bool {
  after.grants.all_changes(before.grants, (_, _, _) => false)
    and after.transcriptions.all_changes(before.transcriptions, (_, _, _) => false)
}

fn rearranging_moves_only_leaves(before: State, after: State) -> Bool {
  after.volumes.all_old_rows(before.volumes, _ => false) or readings_are_untouched(before, after)
}

fn grants_are_only_revoked(before: State, after: State) -> Bool {
  after.grants.all_changes(before.grants, (_, old_grant, new_grant) => {
    was = old_grant else return true
    now = new_grant else return false
    now.terms == was.terms and (was.revoked is none or now.revoked == was.revoked)
  })
}

fn new_grants_match_their_ranges(before: State, after: State) -> Bool {
  after.grants.all_new_values(
    before.grants,
    saved => saved.terms,
    terms => {
      volume = after.volumes.get(terms.volume_id) else return false
      terms.serial == volume.numbering.serial
        and terms.range.fits(volume.numbering.leaves.size)
        and terms.pages == pages_in(volume.numbering.order(), terms.range)
    },
  )
}

// Leaves that are added at the end change no number, so they can join the current numbering. A turn
// can't, since it changes which page is the front.
fn numberings_are_kept(before: State, after: State) -> Bool {
  after.past_numberings.all_old_rows(before.past_numberings, _ => false)
    and after.volumes.all_changes(before.volumes, (id, old_volume, new_volume) => {
      was = old_volume?.numbering else return true
      now = new_volume?.numbering else return false
      if now.serial == was.serial {
        return now.leaves.starts_with(was.leaves) and now.turned == was.turned
      }

      now.serial > was.serial and after.past_numberings.get((id, was.serial)) == was
    })
}

fn volumes_stay_sound(before: State, after: State) -> Bool {
  after.volumes.all_changes(before.volumes, (_, _, new_volume) => {
    volume = new_volume else return true
    has_sound_leaves(volume)
  })
}

// A new grant's leaves are covered by `new_grants_match_their_ranges`.
fn used_leaves_stay(before: State, after: State) -> Bool {
  after.volumes.all_changes(
    before.volumes,
    (id, _, _) => after.binds_all(id, after.leaves_in_use(id)),
  )
    and after.transcriptions.all_changes(before.transcriptions, ((id, leaf), _, text) => {
      text is none or after.binds(id, leaf)
    })
}

// A leaf that got an earlier one's id would take its place in the table of old and new numbers.
fn new_leaves_get_new_ids(before: State, after: State) -> Bool {
  after.volumes.all_changes(before.volumes, (_, old_volume, new_volume) => {
    volume = new_volume else return true
    known = Set.of(old_volume?.numbering.leaves else [])
    last_id = old_volume?.last_leaf_id else 0
    last_id <= volume.last_leaf_id
      and volume.numbering.leaves.all(leaf => known.has(leaf) or last_id < leaf)
  })
}
