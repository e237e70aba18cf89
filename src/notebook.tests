// A plain model of what the server keeps, from the words of README.md and NOTES.md. It uses the
// real code's records, but none of its functions, and has no tally.
import random { Rng }
import ./access { Role }
import ./grid { Area, Depth, Square }
import ./names { Name }
import ./pieces { Description }
import ./samples
import ./skeleton { Bone, Side, Template }

// Boss is the admin, and the others are volunteers.
pub type Person = ann | bo | boss

pub data Place { square: Square, depth_cm: Int }

pub data Entry {
  dig: Text,
  label: Text,
  author: Person,
  species: Text,
  place: Place,
  seen: Description,
  recorded_on_line: Int = 0,  // This stands for the time that it was first recorded.
}

// An accepted change, with the record just afterward.
pub data Line { dig: Text, label: Text, action: Text, by: Person, left: Entry? }

// Each method that changes it returns the status that the server should send.
pub data Notebook {
  templates: Map<Text, Template> = Map(),
  entries: List<Entry> = [],
  log: List<Line> = [],
}

pub fn Notebook.define(edit self, by: Person, species: Str, template: Template) -> Int {
  if by != :boss { return 403 }
  if @entries.any(it => it.species == species and not allows(template, it.seen)) { return 409 }

  status = if @templates.has(species) { 200 } else { 201 }
  @templates[species] = template
  status
}

pub fn Notebook.record(edit self, entry: Entry) -> Int {
  if not @accepts(entry) { return 422 }
  if @position_of(entry) is not none { return 409 }

  recorded = Entry { ..entry, recorded_on_line: @log.size }
  @entries.push(recorded)
  @write_line(entry, "recorded", recorded)
  201
}

// In these three, the entry's author is whoever is asking.
pub fn Notebook.correct(edit self, entry: Entry) -> Int {
  at = @position_of(entry) else return 404
  if entry.author != :boss and entry.author != @entries[at].author { return 403 }
  if not @accepts(entry) { return 422 }

  Entry { author, recorded_on_line, .. } = @entries[at]
  corrected = Entry { ..entry, author, recorded_on_line }
  @entries[at] = corrected
  @write_line(entry, "corrected", corrected)
  200
}

pub fn Notebook.remove(edit self, entry: Entry) -> Int {
  at = @position_of(entry) else return 404
  if entry.author != :boss and entry.author != @entries[at].author { return 403 }

  _ = @entries.remove(at)
  @write_line(entry, "removed", none)
  204
}

pub fn Notebook.restore(edit self, entry: Entry, version: Int) -> Int {
  lines = @history(entry.dig, entry.label)
  if lines.is_empty() { return 404 }

  shown = lines.get(version - 1)?.left else return 422
  present = @entry(entry.dig, entry.label) else shown
  if entry.author != :boss and [shown, present].any(it => it.author != entry.author) { return 403 }
  if not @accepts(shown) { return 422 }
  if present.recorded_on_line != shown.recorded_on_line { return 409 }

  @entries.retain(it => it != present)
  @entries.push(shown)
  @write_line(entry, "restored", shown)
  200
}

pub fn Notebook.history(self, dig: Str, label: Str) -> List<Line> {
  @log.filter(line => line.dig == dig and line.label == label)
}

fn Notebook.write_line(edit self, asked: Entry, action: Str, left: Entry?) {
  @log.push(Line { dig: asked.dig, label: asked.label, action, by: asked.author, left })
}

pub fn Notebook.entry(self, dig: Str, label: Str) -> Entry? {
  @entries.first_where(it => it.dig == dig and it.label == label)
}

fn Notebook.position_of(self, entry: Entry) -> Int? {
  @entries.find_where(it => it.dig == entry.dig and it.label == entry.label)
}

fn Notebook.accepts(self, entry: Entry) -> Bool {
  @templates.get(entry.species) is some(template) and allows(template, entry.seen)
}

fn allows(template: Template, seen: Description) -> Bool {
  template.bones.any(bone => {
    bone.name == seen.bone
      and in_a_body(bone, seen.side) > 0
      and seen.zones.all(zone => bone.zones.has(zone))
      and (seen.stage is none or bone.stages.any(stage => seen.stage == stage.name))
  })
}

fn in_a_body(bone: Bone, side: Side?) -> Int {
  numbers: List<Int> = [bone.left, bone.right, bone.midline]
  if side is some(known) { numbers[Int(known)] } else { numbers.sum() }
}

// ## Selections and counts

// Lists the places in an area, at the depths that are drawn below.
pub fn places_in(area: Area) -> List<Place> {
  (from, to) = (area.from, area.to else area.from)
  var places = List<Place>()
  for column in min(from.column, to.column)..=max(from.column, to.column) {
    for row in min(from.row, to.row)..=max(from.row, to.row) {
      for depth_cm in (area.min_depth_cm else -1)..=(area.max_depth_cm else 1) {
        places.push(Place { square: Square { column, row }, depth_cm })
      }
    }
  }

  places
}

pub fn Notebook.entries_at(self, dig: Str, places: [Place]) -> List<Entry> {
  @entries.filter(entry => entry.dig == dig and places.has(entry.place))
}

// Counts the animals of one species, by trying every way to cut its ages into spans.
pub fn animals_among(template: Template, entries: [Entry], ages: [Name]) -> Int {
  var most = 0
  for cut in 1..=ages.size {
    within = entries.filter(entry => ages_of(template, entry.seen).all(age => ages[..cut].has(age)))
    most =
      max(most, animals_by_zones(template, within) + animals_among(template, entries, ages[cut..]))
  }

  most
}

fn animals_by_zones(template: Template, entries: [Entry]) -> Int {
  sides: List<Side?> = [none, :left, :right, :midline]
  var animals = min(entries.size, 1)
  for bone in template.bones {
    for zone in bone.zones {
      for side in sides {
        found = entries.count(it => {
          it.seen.bone == bone.name
            and it.seen.zones.has(zone)
            and (side is none or side == it.seen.side)
        })

        while animals * in_a_body(bone, side) < found { animals += 1 }
      }
    }
  }

  animals
}

// Returns the youngest and the oldest that the animal could have been.
fn ages_of(template: Template, seen: Description) -> List<Name> {
  for bone in template.bones {
    for stage in bone.stages {
      if bone.name == seen.bone and seen.stage == stage.name {
        return [stage.youngest, stage.oldest]
      }
    }
  }

  [template.ages[0], template.ages[template.ages.size - 1]]
}

// ## Reports

// A report is a copy of the whole notebook.
pub data Published { book: Notebook, dig: Text, places: List<Place>, species: Text? }

pub fn Published.has(self, record: Entry?) -> Bool {
  record is some(entry)
    and entry.dig == @dig
    and @places.has(entry.place)
    and (@species else entry.species) == entry.species
}

pub fn Published.changed_labels(self, later: Notebook) -> List<Text> {
  labels.filter(label => {
    (then, now) = (@book.entry(@dig, label), later.entry(@dig, label))
    then != now and (@has(then) or @has(now))
  })
}

pub fn Published.edited_species(self, later: Notebook) -> List<Text> {
  species_names.filter(species => {
    @book.entries.any(entry => @has(entry) and entry.species == species)
      and @book.templates[species] != later.templates[species]
  })
}

// ## Roles

// Returns whether `by` may give `to` this role, on a server whose ADMIN_NAME is `named`.
pub fn may_give(roles: Map<Text, Role>, named: Str, by: Str, to: Str, role: Role) -> Bool {
  if by == to { return false }

  match (roles[by], roles[to]) {
    (:admin, :admin) => by == named
    (:admin, _) => true
    (:curator, :pending | :volunteer) => role != :admin
    else => false
  }
}

// ## Drawing requests
// There are few of each thing, so that requests often meet.

pub const dig_names: List<Text> = ["pit", "pit-2"]
pub const labels = List.filled_by(8, i => "HC-{i}")
pub const species_names: List<Text> = ["wolf", "wolf-dog"]

fn draw_one<T: Copy + Owned>(edit rng: Rng, choices: [T]) -> T { choices[rng.below(choices.size)] }

// Returns the wolf's template in another order. Each bone may lack a side, a zone or a stage, and
// one bone may be missing.
pub fn draw_template(edit rng: Rng) -> Template {
  wolf = samples.wolf()
  var bones = List<Bone>()
  for bone in wolf.bones {
    var zones = bone.zones, stages = bone.stages, left = bone.left
    rng.shuffle(edit zones)
    rng.shuffle(edit stages)
    match rng.below(8) {
      0 => left = 0
      1 => zones.truncate(max(zones.size - 1, 1))
      2 => _ = stages.pop()
      else => {}
    }

    bones.push(Bone { ..bone, left, zones, stages })
  }

  rng.shuffle(edit bones)
  if rng.below(4) == 0 { _ = bones.pop() }

  Template { ages: wolf.ages, bones }
}

pub fn draw_entry(edit rng: Rng) -> Entry {
  bone = samples.wolf().bones[draw_one(edit rng, [0, 0, 0, 0, 1, 1, 2, 3])]
  sides = Side.all.filter(side => in_a_body(bone, side) > 0)
  var zones = List<Name>()
  for zone in bone.zones {
    if rng.below(4) > 0 { zones.push(zone) }
  }

  Entry {
    dig: dig_names[Int(rng.below(4) == 0)],
    label: draw_one(edit rng, labels),
    author: draw_one(edit rng, Person.all),
    species: species_names[Int(rng.below(3) == 0)],
    place: Place { square: draw_square(edit rng), depth_cm: rng.below(3) - 1 },
    seen: Description {
      bone: bone.name,
      side: sides.get(rng.below(sides.size + 1)),
      zones,
      stage: bone.stages.get(rng.below(bone.stages.size + 1))?.name,
    },
  }
}

fn draw_square(edit rng: Rng) -> Square { Square { column: 1 + rng.below(3), row: rng.below(3) } }

pub fn draw_area(edit rng: Rng) -> Area {
  depths: List<(Depth?, Depth?)> = [
    (none, none),
    (none, none),
    (none, 0),
    (0, none),
    (0, 0),
    (-1, 0),
  ]
  (min_depth_cm, max_depth_cm) = draw_one(edit rng, depths)
  from = draw_square(edit rng)
  to: Square? = if rng.below(4) == 0 { none } else { draw_square(edit rng) }
  Area { from, to, min_depth_cm, max_depth_cm }
}
