// Follows an aside that puts off only the hour of a day that's been given, as in "It will arrive on
// Friday (time tbc)".
import ../../email/request { Request }
import ../../english/dates/hours { asks_the_hour, is_of_the_hour, tells_a_day }
import ../../reply/statement { Statement, carries_on }

// As "time tbc" does after "It will arrive on Friday". It's about nothing but that Friday.
pub fn puts_off_hour(statements: [Statement], at: Int) -> Bool {
  0 < at < statements.size
    and statements[at].stance == :promises
    and carries_on(statements[at])
    and is_of_the_hour(statements[at].words)
    and tells_a_day(statements[at - 1].words)
    // After "It ships on Monday", "delivery time tbc" is about another day altogether.
    and statements[at - 1].dates.any(date => {
      date.is_coming
        and not (date.leg == :leaving and statements[at].topics.has(:subject(:arrival)))
    })
}

// It defers what the day was given for, and the first open question that asks for the hour.
pub fn aims_of_put_off_hour(requests: [Request], aims_of_day: [Int], unmet: [Int]) -> List<Int> {
  hours = unmet.filter(i => asks_the_hour(requests[i].words))
  aims_of_day + hours[..min(1, hours.size)]
}
