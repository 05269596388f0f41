fn horse_after(commands: [Command]) -> Horse {
  var horse = Horse {}
  for command in commands { horse = horse.after(command) }
  horse
}

test "start the hind legs trotting, wriggle forward and steer" {
  expect horse_after([:tell_rear(:trot), :wriggle]).mark == :gate
  expect horse_after([:tell_rear(:trot), :wriggle, :tell_head(:right), :wait])
    == Horse { occupied: :head, head: :right, rear: :trot, mark: :trapdoor }
}

test "forget, and bow while still dancing" {
  expect horse_after([:tell_rear(:dance), :wriggle, :tell_head(:bow)])
    == Horse { occupied: :head, head: :bow, rear: :dance }
}

test "the horse keeps going while the actor wriggles" {
  expect horse_after([:tell_rear(:trot), :wriggle, :tell_head(:right), :wriggle]).mark == :trapdoor
}

test "an order can't reach the other end" {
  expect horse_after([:tell_head(:neigh)]) == Horse {}
  expect horse_after([:wriggle, :tell_rear(:kick)]) == Horse { occupied: :head }
}

test "the horse can't trot off the stage" {
  expect Horse { head: :left, rear: :trot, mark: :gate }.after(:wait).mark == :gate
  expect Horse { head: :right, rear: :trot, mark: :tower }.after(:wait).mark == :tower
}
