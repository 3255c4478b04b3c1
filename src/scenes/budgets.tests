// Budgets that are refused, and those that are only just enough.
import server/scenarios { CommandResult, read_file, run_command }
import /src/plan
import /src/range { Range }
import ./steps { carry_on, with_tool }

with scenarios

test "a budget that's too small is refused, and the one that it asks for works" {
  with_tool(() => {
    expect run_command("3000 --memory 10K") == CommandResult {
      exit_code: 1,
      stderr: "wilson: a budget of 10K is too small for this limit, which needs --memory 20K\n",
    }

    expect run_command("3000 --memory 19K").exit_code == 1
    expect run_command("3000 --memory 20K").exit_code == 0
    expect run_command("1000000 --memory 1M") == CommandResult {
      exit_code: 1,
      stderr: "wilson: a budget of 1M is too small for this limit, which needs --memory 2263K\n",
    }

    expect run_command("0 --memory 0").exit_code == 1
    expect run_command("72057594037927935").exit_code == 1
  })
}

test "the budget changes the levels that are kept, and not the output" {
  with_tool(() => {
    least = plan.min_bytes(Range.up_to(160_000))
    tight = run_command("160000 --all --verbose --memory {least}")
    roomy = run_command("160000 --all --verbose")
    expect tight.stdout == roomy.stdout
    expect tight.stderr
      == "Took up to {least.with_commas()} bytes on 1 core, and kept 0 of 1 level in each block.\n"
    expect roomy.stderr.contains("kept 1 of 1 level")
  })
}

test "the command line and the budget are refused before the file is made" {
  with_tool(() => {
    expect run_command("600 --from 601 --memory 1K --save hunt").exit_code == 2
    refused = run_command("600 --memory 1K --save hunt")
    expect refused.exit_code == 1 and read_file("hunt") is none
    needed = refused.stderr.words().last() else panic("the refusal is empty")
    expect carry_on("600 --memory {needed}") == [0, 1, 109]
  })
}
