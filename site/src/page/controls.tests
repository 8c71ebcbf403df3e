// A new kind of request doesn't compile until it has an arm here.
test "whatever the viewer can ask for, he can ask for with a keyboard" (wanted: Request) {
  expect commands.any(command => {
    :send(by_key) = command.id else return false
    match wanted {
      :blow(_, _) | :turn_wind(_) => by_key is :turn_wind(_)
      :strengthen_wind(_) => by_key is :strengthen_wind(_)
      :begin_ridge(_, _) | :extend_ridge(_, _) | :raise_windbreak => by_key is :raise_windbreak
      :pan(_, _) => by_key is :pan(_, _)
      :zoom(_, _) => by_key is :zoom(_, _)
      :follow(_) => by_key is :follow(_)
      :level_ice | :try_again => true  // They have buttons.
      :put_ice_back | :follow_a_walker | :show_huddle | :begin_again | :begin_other_kind =>
        by_key == wanted
    }
  })
}
