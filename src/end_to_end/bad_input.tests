// What the program refuses, and the limits of what it takes. The tests of scenario_parser have the
// message for each mistake in a scenario.
import server/scenarios
import /src/main { expect_bad_input, feeds, one_section, output, run_tool }

test "bad input exits with 2" with scenarios {
  expect_bad_input(
    "run",
    "server a\nround 30000y\nat 1s ban ann",
    "the run outlasts the simulated clock",
  )
  expect_bad_input("run x", "", `"x": no such file or folder`)
  expect_bad_input("run", "\nsection", "line 2: expected a name")
}

test "page refuses a time that a scenario couldn't have" with scenarios {
  for time in ["-1s", "-0s", "5", "soon", ""] {
    message = "--at: expected a time such as 250ms or 1.5s, but found \"{time}\""
    expect_bad_input("page --at={time}", one_section, message)
  }

  expect run_tool("run --at 1s", one_section).exit_code == 2
}

test "removing a comment that isn't written yet is bad input" with scenarios {
  input = """
    {one_section}
    at 1s comment a bob one
    at 3s comment a bob two
    at 2s remove bob 2
    """
  expect_bad_input("run", input, "line 5: bob #2 isn't written yet")
}

test "a pardon without an author is bad input" with scenarios {
  expect_bad_input(
    "run",
    "{one_section}\nat 1s ban bob\nat 2s pardon\n",
    "line 4: expected an author",
  )
}

test "a server may not leave moderation" with scenarios {
  input = "{one_section}\ndelay 10ms\nat 1s leave x moderation\n"
  expect_bad_input("run", input, "line 4: moderation isn't a section: every server follows it")
}

test "a stream may have 1000 replicas, and no more" with scenarios {
  for count in ["1001", "100000000000", "9".repeat(30)] {
    input = "{one_section}\nreplicas {count}\n"
    expect_bad_input("run", input, "line 3: a stream has at most 1000 replicas")
  }
}

test "the largest stream shows a comment on time" with scenarios {
  input = """
    {one_section}
    delay 10ms
    replicas 1000
    at 1s comment a ann hi
    """
  expect feeds(input) == """
    == x, starting with moderation, a
    1.130s  round 10  a  ann: hi

    Settled at 1.230s with seed 1. Entries confirmed: 1 of 1.
    """
}

test "a scenario can't send escapes to the terminal" with scenarios {
  input = """
    section s\u{1b}
    server a\u{1b} follows s\u{1b}
    at 0s ban b\u{1b}
    at 0s comment s\u{1b} c\u{1b} \u{1b}
    """
  for command in ["run", "page"] { expect not output(command, input).contains("\u{1b}") }
}
