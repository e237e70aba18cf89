// The routes for saved selections. A selection stores only its areas, and never a count.
import error
import json { Json }
import server/http { Created, Reply, Request, Response }
import server/verbs { Verbs }
import ./access { Volunteer }
import ./digs
import ./fragments { FragmentView }
import ./grid { Area, Depth, lies_in_any, Square }
import ./names { Name }
import ./paging { Page, Wanted }
import ./state { Areas, database, Selection, State }

pub fn add_routes(edit router: http.Router<Text>) {
  router.read("GET /digs/:dig/selections", list)
  router.read("GET /digs/:dig/selections/:name", show)
  router.write("DELETE /digs/:dig/selections/:name", remove)
  router.with(http.Options { max_body: 256 << 10 }, group => {
    group.write("POST /digs/:dig/selections", save)
  })

  // One page may pass over all of a dig's fragments.
  router.with(http.Options { slow: :finish }, group => {
    group.read("GET /digs/:dig/selections/:name/fragments", list_fragments)
  })
}

// Fails with 404 if the dig has no such selection.
pub fn find(state: State, dig: Str, name: Str) -> Selection {
  state.selections.get((dig, name)) else fail error.not_found("there's no such selection")
}

data SelectionView is Json { name: Text, areas: List<Area>, saved_by: Text, saved_at: Moment }

fn view(name: Str, selection: Selection) -> SelectionView {
  Selection { areas, saved_by, saved_at } = selection
  SelectionView { name, areas, saved_by, saved_at }
}

type Combined = List<Name> where it.size <= 1_000

// `combines` names saved selections, whose areas are copied into this one.
data NewSelection is Json { name: Name, areas: List<Area> = [], combines: Combined = [] }

fn save(volunteer: Volunteer, request: Request, dig: Name, new: NewSelection) -> Response {
  database.write(request, volunteer.caller, (state, tx) => {
    access.check_role(tx, :volunteer)
    digs.check_exists(state, dig)
    if state.selections.has((dig, new.name)) {
      fail error.conflict("a selection in this dig has that name", code: "name_taken")
    }

    selection = Selection {
      areas: areas_of(state, dig, new),
      saved_by: tx.user_id,
      saved_at: tx.now,
    }

    state.selections.insert((dig, new.name), selection)
    Created(view(new.name, selection)).respond()
  })
}

fn areas_of(state: State, dig: Str, new: NewSelection) -> Areas {
  // It takes in every place of its parts, and no other.
  claim if succeeds {
    every square: Square, depth_cm: Depth {
      lies_in_any(result, square, depth_cm)
        == (lies_in_any(new.areas, square, depth_cm) or any name in new.combines {
          lies_in_any(saved_areas(state, dig, name), square, depth_cm)
        })
    }
  }

  // A part that's missing is never passed over.
  claim if succeeds {
    every name in new.combines { state.selections.row((dig, name)) is not none }
  }

  var areas = Set.of(new.areas)
  for done, name in new.combines {
    invariant every area: Area {
      areas.has(area)
        == (new.areas.has(area)
          or any it in new.combines[..done] { saved_areas(state, dig, it).has(area) })
    }

    other = state.selections.get((dig, name)) else fail error.new(
      422,
      "a selection to combine isn't in this dig",
      code: "unknown_selection",
    )
    areas.extend(other.areas)
  }

  Areas.of(areas.keys())
    else fail error.new(422, "a selection has 1 to 1,000 areas", code: "area_count")
}

spec fn saved_areas(state: State, dig: Str, name: Str) -> [Area] {
  if state.selections.row((dig, name)) is some(selection) { selection.areas } else { [] }
}

fn list(_: Volunteer, request: Request, dig: Name, wanted: Wanted) -> Page<SelectionView> {
  database.read(request, state => {
    digs.check_exists(state, dig)
    rows = state.selections.all().under(dig)
    paging.reply(rows.page(wanted.from, wanted.limit, ((_, name), saved) => view(name, saved)))
  })
}

fn show(_: Volunteer, dig: Name, name: Name) -> SelectionView {
  view(name, find(database.state(), dig, name))
}

fn list_fragments(
  _: Volunteer,
  request: Request,
  dig: Name,
  name: Name,
  wanted: Wanted,
) -> Page<FragmentView> {
  database.read(request, state => {
    selection = find(state, dig, name)
    page = state.fragments.all()
      .under(dig)
      .page(wanted.from, wanted.limit, ((_, label), fragment) => {
        if not selection.has(fragment) { return none }
        some(fragments.view(label, fragment))
      })

    paging.reply(page)
  })
}

fn remove(volunteer: Volunteer, request: Request, dig: Name, name: Name) -> Response {
  database.write(request, volunteer.caller, (state, tx) => {
    access.check_may_change(tx, find(state, dig, name).saved_by)
    state.selections.remove((dig, name))
    http.empty(204)
  })
}
