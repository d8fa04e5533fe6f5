// Tests of `papers end-client`.
import server/scenarios
import ../commands { last_year, papers, refusal }
import ../main { with_log }

test "a client who has left is asked for their last year, and no later one" with scenarios {
  with_log(:sample, last_year, () => {
    expect papers("end-client AL 2026") == "Logged in row 4.\n"
    expect papers("requests 2026").starts_with("Wrote 1 request ")
    expect papers("requests 2027")
      == "Wrote 0 requests in requests/2027.\nNo file is ready to start.\n"
    expect papers("checklist al 2027") == "Al Ames (al), 2027: no longer a client\n"
    expect refusal("end-client al 2027") == "al's last year is already 2026"

    _ = papers("undo al 4")
    expect papers("requests 2027").starts_with("Wrote 1 request ")
  })
}

test "a client who comes back gets no letter until their departure is undone" with scenarios {
  with_log(:sample, "al,departure,,,,2023,\n", () => {
    expect papers("add-client al 'Al Ames'") == "That's already logged, in row 2.\n"
    _ = papers("event al new-job Globex 2026-02-01")
    expect papers("requests 2026").starts_with("Wrote 0 requests ")

    _ = papers("undo al 3")
    expect papers("requests 2026").starts_with("Wrote 1 request ")
  })
}
