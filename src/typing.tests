import ./horse { HeadAct, RearAct }

test "every instruction can be given by its name, from either end" {
  head = each(HeadAct.all)
  rear = each(RearAct.all)
  expect understand(head.name, :head) == :act(:tell_head(head))
  expect understand(rear.name, :rear) == :act(:tell_rear(rear))
  if head != :still {
    expect understand(head.name, :rear) == :act(:tell_head(head))
  }

  if rear != :still {
    expect understand(rear.name, :head) == :act(:tell_rear(rear))
  }
}

expect understand("  Please NOD your head!", :head) == :act(:tell_head(:nod))
expect understand("steer left", :head) == :act(:tell_head(:left))
expect understand("head right", :head) == :act(:tell_head(:right))
expect understand("trot left", :head) == :act(:tell_head(:left))
expect understand("trot left", :rear) == :act(:tell_rear(:trot))
expect understand("sit still", :rear) == :act(:tell_rear(:sit))

test "stop is for this end, unless it names the other" {
  expect understand(each("stop", "stand quietly", "go still"), :head) == :act(:tell_head(:still))
  expect understand(each("stop", "stop dancing"), :rear) == :act(:tell_rear(:still))
  expect understand(each("stop dancing", "stop the rear"), :head) == :act(:tell_rear(:still))
}

test "wriggling goes to the other end, and never away from the end that was named" {
  expect understand(each("w", "wriggle", "wriggle forward", "go to head"), :rear) == :act(:wriggle)
  expect understand(each("wriggle", "back", "switch to rear"), :head) == :act(:wriggle)
  expect understand("wriggle forward", :head) == :unclear(:already_here)
}

test "an empty line, looking and listening all let a beat go by" {
  expect understand(each("", "  ", "wait", "look", "listen"), each(End.all)) == :act(:wait)
}

expect understand("help", :head) == :help
expect understand("?", :head) == :help
expect understand("Quit.", :rear) == :quit

test "a doubtful line is never acted on" {
  expect understand(each("xyzzy", "...", "héllo", "don't kick"), :rear) == :unclear(:unknown)
  expect understand("trot and then wriggle", :rear) == :unclear(:several)
  expect understand(each("steer", "go to the pump"), :head) == :unclear(:which_way)
}

test "any line gets an answer, whatever its case" (line: Text, occupied: End) {
  expect understand(line, occupied) == understand(line.upper_ascii(), occupied)
}
