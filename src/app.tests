import ./random_towns { random_town }

type Action =
  | move(Heading)
  | pen(Pen)
  | stamp(Stamp)
  | name(Text)
  | next_exit
  | switch_time
  | switch_direction
  | undo

fn App.perform(edit self, action: Action) {
  match action {
    :move(heading) => @move(heading)
    :pen(pen) => @choose_pen(pen)
    :stamp(stamp) => @stamp(stamp)
    :next_exit => @show_next_exit()
    :switch_time => @switch_time()
    :switch_direction => @switch_direction()
    :undo => @undo()
    :name(typed) => {
      @dialog = :name(typed)
      @finish_naming()
    }
  }
}

test "undo goes back through every version of the sketch" (actions: List<Action>) {
  var app = App.new(Town.new()), versions = List<Town>()
  for action in actions {
    before = copy app.town
    app.perform(action)
    if action is :undo {
      expect app.town == (versions.pop() else Town.new())
    } else if app.town != before {
      versions.push(before)
    }
  }

  for version in reverse versions {
    app.undo()
    expect app.town == version
  }

  expect app.history.is_empty()
}

test "the way that's shown is never out of date" (seed: u64, actions: List<Action>) {
  var app = App.new(random_town(seed))
  for action in actions.first_items(20) {
    app.perform(action)
    (walked, exits) = (app.town.as_walked(), app.town.exits())
    expect app.walked == walked
    expect app.way == exits.get(app.exit_index).map(((at, exit)) => if app.shows_way_home {
      ways.home_by(walked, at, exit)
    } else {
      ways.from_exit(walked, app.time, at, exit)
    })

    expect (app.way is none) == exits.is_empty()
  }
}
