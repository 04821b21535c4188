import server/scenarios { CommandResult, run_command, write_file }
import ./railways { lettered }
import ./scenes { refused, with_built_image }

test "verify names a fare that differs" with scenarios {
  with_built_image(lettered, () => {
    expect run_command("verify gate.img fares.csv")
      == CommandResult { stdout: "All 9 fares match.\n" }
    expect run_command("verify gate.img raised.csv")
      == refused("from C to A, the image has ¥240 and the table has ¥241")

    // It's the first by station and not by line, and a mistake in the table comes before it.
    reversed = ",A,B,C\nC,1,190,140\nA,140,2,3\nB,4,140,190\n"
    write_file("reversed.csv", reversed)
    expect run_command("verify gate.img reversed.csv")
      == refused("from A to B, the image has ¥190 and the table has ¥2")
    write_file("reversed.csv", "{reversed}B,4,140,190\n")
    expect run_command("verify gate.img reversed.csv")
      == refused("reversed.csv:5: there are two rows for B")

    write_file("fewer.csv", ",A,B\nA,140,190\nB,190,140\n")
    expect run_command("verify gate.img fewer.csv")
      == refused("the image and the table don't list the same stations in one order")
  })
}

test "verify finds a wrong fare on any trip, in whichever line it is" with scenarios {
  with_built_image(lettered, () => {
    names = ["A", "B", "C"]
    right = [[140, 190, 400], [190, 140, 190], [240, 190, 140]]
    (from, to, first) = (each(0..3), each(0..3), each(0..3))
    var rows = copy right, text = ",A,B,C"
    rows[from][to] += 1
    for line in 0..3 {
      origin = (first + line) % 3
      text.add("\n{names[origin]},{rows[origin].map(fare => "{fare}").join(",")}")
    }

    write_file("other.csv", text)
    expect run_command("verify gate.img other.csv") == refused(
      "from {names[from]} to {names[to]}, the image has ¥{right[from][to]} "
        + "and the table has ¥{rows[from][to]}"
    )
  })
}

test "verify doesn't pass a table that's cut short" with scenarios {
  with_built_image(lettered, () => {
    write_file("short.csv", ",A,B,C\nA,140,190,400\nB,190,140,190\n")
    expect run_command("verify gate.img short.csv")
      == refused("short.csv: there's no row of fares from C")
  })
}
