import ../tests/helpers/towns { young_town }

test "a survey says of each square what the law does" (seed: u16) {
  set_time_limit(120s)
  town = young_town(seed)
  (survey, layout) = (Survey(town), town.layout)
  for spot in List.filled_by(square_count, spot_of_index) {
    square = survey.at(spot)
    expect square.is_air() == layout.is_air(spot)
    expect square.bears_weight() == layout.bears_weight(spot)
    expect square.is_abutment() == layout.is_abutment(spot)
    is_open = town.sky_claiming(spot, :arch) is not none
    expect square.is_sky == (is_open or town.window_claiming(spot, :arch) is not none)
    expect (square.is_sky or square.is_well)
      == (is_open or town.window_claiming(spot, :terrace) is not none)
    expect square.is_path == (town.route_claiming(spot) is not none)
  }
}
