import sim

test "each crew sees every second, however slow the others are" with Metronome = Beats.new(3) {
  (_, seen) = simulate(
    only: [],
    () => tasks.all(
      () => for _ in 0..4 {
        wait_for_crews()
        Metronome.beat()
      },
      () => tasks.map_index(3, crew => List.filled_by(4, _ => {
        _ = tasks.sleep(1s * crew)
        second = Metronome.count()
        wait_a_second()
        second
      })),
    ),
  )

  expect seen.all(seconds => seconds == [0, 1, 2, 3])
}
