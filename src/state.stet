// What the server saves, and the rules that it follows. Rows are held in memory, and each change is
// synced to a log on disk before the reply is sent.
part invariants
part rules

import fields
import unicode
import server/members
import server/private_rows { Private }
import server/saved_state
import server/store
import ../share/foliation { LeafId, Page, pages_in }
import ../share/numbering { Numbering, max_leaves }
import ../share/roles { Role }
import ../share/unseen
import ./grant { Grant, GrantIndexes }

// A form shows the message that follows each `where`.
pub type UserName = Text
  where not it.is_blank() and it.char_count() <= 100, "Enter a name of up to 100 characters."

pub type Shelfmark = Text
  where not it.is_blank() and it.char_count() <= 60, "Enter a shelfmark of up to 60 characters."

pub type Title = Text
  where not it.is_blank() and it.char_count() <= 200, "Enter a title of up to 200 characters."

pub type Description = Text where it.char_count() <= 1_000, "Keep this to 1,000 characters."

pub data Details { shelfmark: Shelfmark, title: Title, description: Description = "" }

pub Details is fields.Fields

// Leaves get the ids 1, 2, 3 and so on as they join the volume, and `last_leaf_id` is the latest.
pub data Volume { details: Details, numbering: Numbering, last_leaf_id: LeafId }

// Two shelfmarks are the same if they have the same key.
pub fn shelfmark_key(shelfmark: Str) -> Text {
  unicode.name_key(unicode.words(unseen.removed_from(shelfmark)).join(" "))
}

// Earlier releases let in some pairs that have one key, so a rule guards this, and not the index.
pub data VolumeIndexes { shelfmark: store.Index<Text> }

pub VolumeIndexes is store.Indexes<Text, Volume> {
  fn add_keys(edit self, _id: Text, volume: Volume) {
    @shelfmark.add(shelfmark_key(volume.details.shelfmark))
  }
}

pub type PageText = Text where it.char_count() <= 20_000, "A page holds up to 20,000 characters."

pub data Transcription { front: PageText = "", back: PageText = "" }

// The text of one of this leaf's pages.
pub fn Transcription.on(self, page: Page) -> Str {
  if page.side is :front { @front } else { @back }
}

pub fn Transcription.is_blank(self) -> Bool { unseen.is_blank(@front) and unseen.is_blank(@back) }

// `written` has the leaves that aren't blank, by their volume's id.
pub data TranscriptionIndexes { written: store.Index<Text> }

pub TranscriptionIndexes is store.Indexes<(Text, LeafId), Private<Transcription>> {
  fn add_keys(edit self, key: (Text, LeafId), stored: Private<Transcription>) {
    if not stored.read_for_index(@written).is_blank() { @written.add(key.0) }
  }
}

pub type Transcriptions =
  store.Table<(Text, LeafId), Private<Transcription>, store.InMemory, TranscriptionIndexes>

pub type State {
  // By user id. Two accounts can have one name, so the grant form goes by email address, which only
  // staff are sent.
  pub names: store.Table<Text, UserName> = store.Table(),
  pub volumes: store.Table<Text, Volume, store.InMemory, VolumeIndexes> = store.Table(),
  // By the volume's id and the numbering's serial. The current one is in the Volume.
  pub past_numberings: store.Table<(Text, Int), Numbering> = store.Table(),
  // By the volume's id and the leaf's. Only access.stet can read these. A blank leaf has no row,
  // unless an earlier release saved unseen characters on it.
  pub transcriptions: Transcriptions = store.Table(),
  pub grants: store.Table<Text, Grant, store.InMemory, GrantIndexes> = store.Table(),
}

pub State is store.Tables

pub const database = saved_state.Database<State>.new()

// Users sign in with an email address that they've shown is theirs. Their session is in a cookie.
pub const store_options: saved_state.Options = saved_state.Options {
  members: members.Options {
    token_transport: :cookie,
    names: :confirmed_emails,
    // So that an admin who leaves can be removed by another. Any admin can then demote or disable
    // the rest.
    top_role: Role.admin.rank(),
  },
}

pub State is saved_state.Stored {
  keeps_members = true
  keeps_jobs = true
  staff_role = Role.curator.rank()  // The lowest rank for an export that takes `Staff`.

  // This runs after every change, whichever mutation or job made it. If a rule is broken,
  // nothing is saved.
  fn rules(before: State, after: State, edit tx: saved_state.Tx) {
    // A new table won't compile until it's listed here. Give it a rule in rules.stet.
    State { names, volumes: _, past_numberings: _, transcriptions: _, grants: _ } = after
    is_curator = tx.role >= Role.curator.rank()

    only_own_name = names.all_changes(before.names, (member_id, _, _) => member_id == tx.user_id)
    tx.guard_rule("only staff can set someone else's name", only_own_name or is_curator)

    tx.guard_rule("a new shelfmark is no other volume's", new_shelfmarks_are_free(before, after))

    only_curators = tx.keeps_rule(
      "only curators change volumes, transcriptions and grants",
      is_curator or collection_is_untouched(before, after),
    )
    proved require only_curators

    access_stays = tx.keeps_rule(
      "changing a volume changes no grant and no transcription",
      rearranging_moves_only_leaves(before, after),
    )
    proved require access_stays

    grants_stay =
      tx.keeps_rule("a grant can only be revoked", grants_are_only_revoked(before, after))
    proved require grants_stay

    grants_match = tx.keeps_rule(
      "a grant is for the pages that its range names in the current numbering",
      new_grants_match_their_ranges(before, after),
    )
    proved require grants_match

    history_stays = tx.keeps_rule(
      "new numbers or sides make a new numbering, and the old one is kept",
      numberings_are_kept(before, after),
    )
    proved require history_stays

    leaves_stay = used_leaves_stay(before, after)
    tx.guard_rule("a leaf that's in use stays in its volume", leaves_stay)

    are_distinct = volumes_stay_sound(before, after) and new_leaves_get_new_ids(before, after)
    tx.guard_rule("each leaf has one place, and an id of its own", are_distinct)

    // The State is always valid, so neither of those two guards ever stops a route or a job.
    if not tx.skips_proof {
      proved require if before.is_valid() { after.is_valid() }
      proved require if before.is_valid() { leaves_stay }
      proved require if before.is_valid() { are_distinct }
    }
  }

  // A release starts from an empty `before`, and is refused unless the rows that it finds are
  // valid.
  fn invariants(before: State, after: State, edit checks: saved_state.Checks) {
    if before.volumes.size() == 0 {
      checks.guard_rule(
        "no leaf is in a volume twice, and each that's in use is in its volume",
        after.has_valid_rows(),
      )
    }

    proved require if before.is_valid() and checks.have_passed() { after.is_valid() }
  }
}

// Whether these are all of a volume's earlier numberings, and no other volume's.
pub spec fn State.are_past_numberings(self, listed: [Numbering], volume_id: Str) -> Bool {
  every numbering: Numbering {
    listed.has(numbering)
      == (any serial: Int { @past_numberings.row((volume_id, serial)) == numbering })
  }
}

pub fn State.past_numberings_of(self, volume_id: Str) -> List<Numbering> {
  claim @are_past_numberings(result, volume_id)

  rows = @past_numberings.all().under(volume_id).to_list()
  prove every ((_, serial), numbering) in rows {
    @past_numberings.row((volume_id, serial)) == numbering
  }

  rows.map(((_, numbering)) => copy numbering)
}

// The leaves of a volume that are transcribed, or have ever been granted.
pub fn State.leaves_in_use(self, volume_id: Str) -> Set<LeafId> {
  claim every leaf: LeafId { result.has(leaf) == @is_in_use(volume_id, leaf) }

  written = @transcriptions.all_with_key(it => it.written, volume_id).keys()
  var leaves = Set.of(written.map(((_, leaf)) => leaf))
  grants = @grants.all_with_key(it => it.volume, volume_id).to_list()
  prove every (id, saved) in grants {
    @grants.row(id) == saved and saved.terms.volume_id == volume_id
  }

  prove every id: Text {
    if @grants.row(id) is some(saved) and saved.terms.volume_id == volume_id {
      grants.has((id, saved))
    }
  }

  for done, (_, saved) in grants {
    invariant every leaf: LeafId {
      leaves.has(leaf)
        == (@is_transcribed(volume_id, leaf) or any i in 0..done { grants[i].1.names(leaf) })
    }

    leaves.extend(saved.terms.leaves())
  }

  leaves
}
