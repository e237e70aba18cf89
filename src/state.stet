// The stored data. Rows are kept in memory, and each change is synced to a log on disk before its
// response is sent. state_rules.stet says which changes are allowed, and past.stet reads the
// history.
part state_invariants, state_rules

import server/saved_state { Tx }
import server/store
import ./access { Role }
import ./grid { Area, Depth, Square }
import ./names { Name }
import ./past
import ./pieces { Description, Term }
import ./skeleton { Template }

pub data Dig { opened_at: Moment }

pub data Fragment {
  species: Name,
  square: Square,
  depth_cm: Depth,
  seen: Description,
  recorded_by: Text,
  recorded_at: Moment,
}

// A recording, correction, removal or restore. It has the record that it replaced, and not the one
// that it left, so each record is stored once and older data needed no upgrade.
pub data Change {
  by: Text,
  at: Moment,
  replaced: Fragment?,
  restored_from: Int? = none,  // the revision whose record it put back, if it's a restore
}

pub type Areas = List<Area> where 1 <= it.size <= 1_000

pub data Selection { areas: Areas, saved_by: Text, saved_at: Moment }

pub fn Selection.has(self, fragment: Fragment) -> Bool {
  claim result == grid.lies_in_any(@areas, fragment.square, fragment.depth_cm)

  grid.covers(@areas, fragment.square, fragment.depth_cm)
}

// A count that was kept. Its fragments and templates are the ones at `revision`, so it needs no
// copy of them. With no `species`, it counted them all.
pub data KeptReport {
  selection: Name,
  areas: Areas,
  species: Name?,
  revision: Int,
  animals: Int,
  kept_by: Text,
  kept_at: Moment,
}

pub type State {
  // By species. Only `set_template` changes it.
  pub readonly templates: store.Table<Text, Template> = store.Table(),
  pub digs: store.Table<Text, Dig> = store.Table(),  // by name

  // By dig and label. Only `set_fragment` changes it.
  pub readonly fragments: store.Table<(Text, Text), Fragment> = store.Table(),

  // How many fragments of a species name each term, if any do. An edited template is checked
  // against this, since a change hasn't time to read every fragment.
  uses: store.Table<(Text, Term), Int> = store.Table(),

  // By dig and name.
  pub selections: store.Table<(Text, Text), Selection> = store.Table(),

  // Each change to a fragment and each edit of a template gets the next number, which is its
  // revision. This is the latest. So a revision names a moment, even if the clock is set back. 0 is
  // when the server began to keep history.
  pub readonly revision: Int = 0,

  // By dig, label and revision. Only `set_fragment` adds to it.
  pub readonly history: store.Table<(Text, Text, Int), Change> = store.Table(),

  // By species, and the revision that replaced it. Each is kept even if no report uses it yet,
  // since one may be counting with it.
  pub readonly past_templates: store.Table<(Text, Int), Template> = store.Table(),

  // By dig and name. A count is the JSON that was sent, and is kept apart since it can be large.
  pub reports: store.Table<(Text, Text), KeptReport> = store.Table(),
  pub report_counts: store.Table<(Text, Text), Text> = store.Table(),
}

pub State is store.Tables

pub const database = saved_state.Database<State>.new()

fn State.has_template_for(self, fragment: Fragment) -> Bool {
  claim result == @accepts(fragment)

  @templates.read(fragment.species, template => pieces.fits(template, fragment.seen)) else false
}

// Returns whether all of a species' fragments would fit this template.
pub fn State.all_fit(self, species: Str, template: Template) -> Bool {
  claim result == @offers_all_in_use(species, template)
  claim if @has_true_tally() { result == @suits_fragments(species, template) } by {
    tally_decides_fit(self, species, template)
  }

  offered = pieces.terms_offered(template)
  for row in @uses.all().under(species) {
    invariant every term: Term {
      @uses.row((species, term)) is none
        or _rest.rows_left().has((species, term))
        or offered.has(term)
    }

    used = row.key().1
    prove @uses.row((species, used)) is not none
    if not offered.has(used) { return false }
  }

  true
}

// Adds or replaces a species' template.
pub fn State.set_template(edit self, species: Str, template: Template) {
  if @templates.get(species) is some(replaced) {
    if replaced == template { return }

    @revision += 1
    @past_templates.insert((species, @revision), replaced)
  }

  @templates.put(species, template)
}

// Adds or replaces the fragment that has this dig and label, or removes it if `fragment` is none,
// and adds that to the label's history.
pub fn State.set_fragment(
  edit self,
  key: (Text, Text),
  fragment: Fragment?,
  by: Str,
  at: Moment,
  restored_from: Int? = none,
) {
  claim identical(self, State {
    ..old self,
    fragments: @fragments,
    uses: @uses,
    revision: @revision,
    history: @history,
  })

  claim identical(@fragments.row(key), fragment) and @fragments.differs_only_at(old @fragments, key)
  claim if (old self).has_true_tally() { @has_true_tally() }

  // There's just one new entry, even if the record is the same as before.
  claim @revision == old @revision + 1
    and @history.differs_only_at(old @history, (key.0, key.1, @revision))
  claim @history.row((key.0, key.1, @revision))
    == Change { by, at, replaced: (old @fragments).row(key), restored_from }

  replaced = @fragments.get(key)
  if replaced is some(mistaken) { @count_uses(mistaken, -1) }

  @revision += 1
  @history.insert((key.0, key.1, @revision), Change { by, at, replaced, restored_from })

  if fragment is some(added) {
    @count_uses(added, 1)
    @fragments.put(key, added)
  } else {
    @fragments.remove(key)
  }
}

fn State.count_uses(edit self, fragment: Fragment, step: Int) {
  claim identical(self, State { ..old self, uses: @uses })
  claim every key: (Text, Term) {
    @uses.row(key)
      == if is_use(fragment, key) {
        stepped((old @uses).row(key), step)
      } else {
        (old @uses).row(key)
      }
  }

  terms = pieces.terms_used(fragment.seen)
  for done, term in terms {
    invariant every it: (Text, Term) {
      @uses.row(it)
        == if it.0 == fragment.species and terms[..done].has(it.1) {
          stepped((old @uses).row(it), step)
        } else {
          (old @uses).row(it)
        }
    }

    key: (Text, Term) = (fragment.species, term)
    count = (@uses.get(key) else 0) + step
    if count == 0 { @uses.remove(key) } else { @uses.put(key, count) }
  }
}
