// A FILE that's damaged before the run starts, or that isn't a hunt.
import server/scenarios { CommandResult, read_file, read_file_bytes, run_command, write_file }
import ./steps { carry_on, check_output, hunt_to_600, with_tool }

with scenarios

const hunt_near_1: Text = "%wilson-hunt 1 --near 1 a1dfe95cec2f9c9a\n\n2 2 2:1 6cdef55d2694910e\n\n"
  + "3 199 3:1 5:0 11:1 13:0 107:1 1acf70dbf21d32be\n\n201 599 563:0 fbe9bbb4c834f2ed\n"

test "a record with a wrong quotient is done again" {
  with_tool(() => {
    write_file("hunt", hunt_near_1.replace("563:0", "563:1"))
    expect carry_on("600 --near 1")[0] == 46
  })
}

test "a changed byte costs at most its own record" {
  set_time_limit(120s)
  with_tool(() => {
    _ = carry_on("13 -n 1")
    _ = carry_on("31 -f 14 -n 1")
    whole = read_file_bytes("hunt") else panic("nothing was saved")
    for at in 0..whole.size {
      var changed = copy whole
      changed[at] ^= 1
      write_file("hunt", changed)
      if at <= whole.find_or_end('\n') {
        expect carry_on("31 -n 1") == [11] and read_file_bytes("hunt") == changed
      } else {
        // One line has the prime 2, and the others have five primes each.
        counts = carry_on("31 -n 1")
        expect counts == [10, 11] or counts == [6, 11]
        expect carry_on("31 -n 1") == [11]
      }
    }
  })
}

test "a hunt with a digit of its checksum changed opens, and can be extended" {
  with_tool(() => {
    write_file("hunt", hunt_to_600.replace("cf28", "cf20"))
    expect carry_on("1000 --near 1")[0] == 109
    expect carry_on("1300 --near 1")[0] == 168
  })
}

test "a hunt with a digit of its --near changed isn't taken to list more than it does" {
  with_tool(() => {
    write_file("hunt", hunt_to_600.replace("--near 10", "--near 90"))

    // This has to list primes that the hunt left out, such as 29, whose quotient is -11.
    check_output("130 --near 20 --save hunt")
    expect carry_on("1000 --from 100")[0] == 84
  })
}

test "a hunt whose line ends have become CR LF opens, and can be extended" {
  with_tool(() => {
    write_file("hunt", hunt_to_600.replace("\n", "\r\n"))
    expect carry_on("1000 --near 0")[0] == 109
    expect carry_on("1100 --near 0")[0] == 168
  })
}

test "a first line that was cut short is finished by a run with other options" {
  with_tool(() => {
    write_file("hunt", "%wilson-hunt 1 --near 10 2e72d")
    expect carry_on("20 --near 2")[0] == 0
    expect carry_on("20 --near 2") == [8]
  })
}

fn refusal(message: Str) -> CommandResult {
  CommandResult { exit_code: 3, stderr: "wilson: {message}\n" }
}

test "a file that's refused is named, and left as it was" {
  with_tool(() => {
    write_file("shopping.txt", "eggs\nmilk\n")
    expect run_command("600 --save shopping.txt")
      == refusal("shopping.txt: it isn't a saved hunt, or its first line is damaged")
    expect read_file("shopping.txt") == "eggs\nmilk\n"
    expect run_command("600 --save no/hunt") == refusal("no/hunt: no such file or folder")
  })
}

test "a hunt with two wrong bytes in its first line is refused" {
  with_tool(() => {
    write_file("twice", hunt_near_1.replace("wilson", "wolsan"))
    expect run_command("600 --save twice")
      == refusal("twice: it isn't a saved hunt, or its first line is damaged")
  })
}

test "another version's hunt isn't taken for a damaged one" {
  with_tool(() => {
    other = hunt_to_600
      .replace("hunt 1 --near 10 2e72da211a34cf28", "hunt 2 --near 10 348ec90e1fd3be51")
      .replace("8378b5af4afc6020", "5ed16d9084d950d5")
      .replace("c7af0caec02ca07f", "9b05547ef9a026f8")
    write_file("other", other)
    expect run_command("600 --save other")
      == refusal("other: it isn't a saved hunt, or its first line is damaged")
    expect read_file("other") == other
  })
}
