type Action = move(Heading) | pen(Pen) | stamp(Stamp) | name(Text)

fn App.perform(edit self, action: Action) {
  match action {
    :move(heading) => @move(heading)
    :pen(pen) => @choose_pen(pen)
    :stamp(stamp) => @stamp(stamp)
    :name(typed) => {
      @dialog = :name(typed)
      @finish_naming()
    }
  }
}

test "undo goes back through every version of the sketch" (actions: List<Action>) {
  var app = App.new(Town.new()), versions = List<Town>()
  for action in actions {
    before = copy app.town
    app.perform(action)
    if app.town != before { versions.push(before) }
  }

  for version in reverse versions {
    app.undo()
    expect app.town == version
  }

  expect app.history.is_empty()
}
