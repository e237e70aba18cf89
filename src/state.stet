// The stored data, and the rules that it follows. Rows are kept in memory, and each change is
// synced to a log on disk before its response is sent.
import server/saved_state { Tx }
import server/store
import ./access { Role }
import ./grid { Area, Depth, Square }
import ./names { Name }
import ./pieces { Description }
import ./skeleton { Template }

pub data Dig { opened_at: Moment }

pub data Fragment {
  species: Name,
  square: Square,
  depth_cm: Depth,
  seen: Description,
  recorded_by: Text,
  recorded_at: Moment,
}

pub data FragmentIndexes { bone: store.Index<(Text, Text)> }  // by species and bone

pub FragmentIndexes is store.Indexes<(Text, Text), Fragment> {
  fn add_keys(edit self, _key: (Text, Text), fragment: Fragment) {
    @bone.add((fragment.species, fragment.seen.bone))
  }
}

pub type Areas = List<Area> where 1 <= it.size <= 1_000

pub data Selection { areas: Areas, saved_by: Text, saved_at: Moment }

pub fn Selection.has(self, fragment: Fragment) -> Bool {
  grid.covers(@areas, fragment.square, fragment.depth_cm)
}

const max_selections_per_dig = 10_000

// Far more than most digs yield. It keeps the slowest request to a few seconds.
const max_fragments = 500_000

pub type State {
  pub templates: store.Table<Text, Template> = store.Table(),  // by species
  pub digs: store.Table<Text, Dig> = store.Table(),            // by name

  // By dig and label.
  pub fragments: store.Table<(Text, Text), Fragment, store.InMemory, FragmentIndexes> =
    store.Table(),

  // By dig and name.
  pub selections: store.Table<(Text, Text), Selection> = store.Table(),
}

pub State is store.Tables

pub const database = saved_state.Database<State>.new()

fn State.has_template_for(self, fragment: Fragment) -> Bool {
  @templates.read(fragment.species, template => pieces.fits(template, fragment.seen)) else false
}

// Returns whether the species' fragments, which fit `current`, all fit `revised` too. Only those of
// a bone that has lost something need to be read.
fn State.still_fit(self, species: Str, current: Template, revised: Template) -> Bool {
  for bone in current.bones {
    rows = @fragments.all_with_key(it => it.bone, (species, bone.name))
    kept = revised.bones.first_where(it => it.name == bone.name) else {
      if rows.count() > 0 { return false }
      continue
    }

    lost = pieces.losses(bone, kept)
    if not lost.is_empty() and rows.any(row => lost.affect(row.value().seen)) { return false }
  }

  true
}

pub State is saved_state.Stored {
  keeps_members = true

  // This runs after every change, whichever route made it. If a rule is broken, nothing is saved.
  fn rules(before: State, after: State, edit tx: Tx) {
    // A new table won't compile until it's listed here.
    State { templates, digs, fragments, selections } = after
    is_curator = tx.role >= Role.curator.rank

    by_curator = templates.all_changes(before.templates, (_, _, _) => is_curator)
    tx.guard_rule("only a curator changes a template", by_curator)

    none_stranded = templates.all_changes(
      before.templates,
      (species, old_template, new_template) => {
        current = old_template else return true
        new_template is some(revised) and after.still_fit(species, current, revised)
      },
    )
    tx.guard_rule(
      "a template keeps what its fragments name",
      none_stranded,
      message: "A fragment has a bone, side, zone or stage that this template lacks.",
    )

    digs_kept = digs.all_changes(before.digs, (_, old_dig, _) => is_curator and old_dig is none)
    tx.guard_rule("only a curator opens a dig, and it's never removed", digs_kept)

    by_author = fragments.all_old_rows(
      before.fragments,
      it => access.may_change(tx, it.recorded_by),
    )
      and fragments.all_new_values(
        before.fragments,
        it => it.recorded_by,
        id => access.may_change(tx, id),
      )
    tx.guard_rule("only its author or a curator changes a fragment", by_author)

    all_fit = fragments.all_changes(before.fragments, ((dig, _), _, new) => {
      fragment = new else return true
      digs.has(dig) and after.has_template_for(fragment)
    })

    tx.guard_rule("a fragment is in a dig, and fits its template", all_fit)

    tx.guard_rule(
      "the number of fragments is limited",
      fragments.size() <= max_fragments,
      message: "The server can't hold any more fragments.",
    )

    by_saver = selections.all_old_rows(before.selections, it => access.may_change(tx, it.saved_by))
      and selections.all_new_values(
        before.selections,
        it => it.saved_by,
        id => access.may_change(tx, id),
      )
    tx.guard_rule("only its author or a curator changes a selection", by_saver)

    has_room = selections.all_changes(before.selections, ((dig, _), _, _) => {
      selections.count_under(dig) <= max_selections_per_dig
    })

    tx.guard_rule(
      "the number of selections is limited",
      has_room,
      message: "The dig can't hold any more selections.",
    )
  }
}
