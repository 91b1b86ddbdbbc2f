// What's always true of the saved rows, and the functions that test it.
part of state

// No leaf is in a volume twice, and one that's transcribed or has ever been granted is in it.
pub spec fn State.is_valid(self) -> Bool {
  (every id: Text {
    if @volumes.row(id) is some(volume) { volume.is_sound() }
  })
    and every id: Text, leaf: LeafId {
      if @is_in_use(id, leaf) { @is_bound(id, leaf) }
    }
}

pub proof fn new_state_is_valid() { claim State {}.is_valid() }

// No id is above the latest, so the next one can't be in the volume already.
pub spec fn Volume.is_sound(self) -> Bool {
  1 <= @numbering.leaves.size <= max_leaves
    and @numbering.leaves.all_distinct(leaf => leaf)
    and every leaf in @numbering.leaves { leaf <= @last_leaf_id }
}

pub spec fn State.is_bound(self, volume_id: Str, leaf: LeafId) -> Bool {
  @volumes.row(volume_id) is some(volume) and volume.numbering.leaves.has(leaf)
}

pub spec fn State.is_transcribed(self, volume_id: Str, leaf: LeafId) -> Bool {
  @transcriptions.row((volume_id, leaf)) is some(stored)
    and stored.read(private_rows.read_as(stored.owner)) is some(text)
    and not text.is_blank()
}

pub spec fn State.is_in_use(self, volume_id: Str, leaf: LeafId) -> Bool {
  @is_transcribed(volume_id, leaf) or any id: Text {
    @grants.row(id) is some(saved) and saved.terms.volume_id == volume_id and saved.names(leaf)
  }
}

fn State.has_valid_rows(self) -> Bool {
  claim result == @is_valid()

  @all_volumes_are_sound()
    and @all_transcribed_leaves_are_bound()
    and @all_granted_leaves_are_bound()
}

fn State.all_volumes_are_sound(self) -> Bool {
  claim result == every id: Text {
    if @volumes.row(id) is some(volume) { volume.is_sound() }
  }

  for (id, volume) in @volumes.all().to_list() {
    prove @volumes.row(id) == volume
    if not has_sound_leaves(volume) { return false }
  }

  true
}

fn State.all_transcribed_leaves_are_bound(self) -> Bool {
  claim result == every id: Text, leaf: LeafId {
    if @is_transcribed(id, leaf) { @is_bound(id, leaf) }
  }

  for (id, leaf) in @transcriptions.all_by(it => it.written).keys() {
    if not @binds(id, leaf) { return false }
  }

  true
}

fn State.all_granted_leaves_are_bound(self) -> Bool {
  claim result == every id: Text, leaf: LeafId {
    if @grants.row(id) is some(saved) and saved.names(leaf) {
      @is_bound(saved.terms.volume_id, leaf)
    }
  }

  grants = @grants.all().to_list()
  for done, (id, saved) in grants {
    invariant every i in 0..done {
      every leaf: LeafId {
        if grants[i].1.names(leaf) { @is_bound(grants[i].1.terms.volume_id, leaf) }
      }
    }

    prove @grants.row(id) == saved
    if not @binds_all(saved.terms.volume_id, Set.of(saved.terms.leaves())) { return false }
  }

  true
}

fn has_sound_leaves(volume: Volume) -> Bool {
  claim result == volume.is_sound()

  leaves = volume.numbering.leaves
  var met = Set<LeafId>()
  for at, leaf in leaves {
    invariant every other: LeafId {
      met.has(other) == (any i in 0..at { leaves[i] == other })
    }

    if met.has(leaf) or leaf > volume.last_leaf_id { return false }
    met.add(leaf)
  }

  1 <= leaves.size <= max_leaves
}

fn State.binds(self, volume_id: Str, leaf: LeafId) -> Bool {
  @volumes.get(volume_id) is some(volume) and volume.numbering.leaves.has(leaf)
}

fn State.binds_all(self, volume_id: Str, leaves: Set<LeafId>) -> Bool {
  claim result == every leaf: LeafId {
    if leaves.has(leaf) { @is_bound(volume_id, leaf) }
  }

  bound = Set.of(@volumes.get(volume_id)?.numbering.leaves else [])
  leaves.all(leaf => bound.has(leaf))
}
