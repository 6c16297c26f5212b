// These scenes call the server directly, as anyone could.
import calls { ExportCall }
import tasks
import server/scenarios { TestClient, anonymous, wait }
import ./account { joined }
import ./households { resident }
import ./main { play }
import ./people { invited }
import ./seasons { march, open_pool }

with scenarios

// A party whose guests are named by the words of `names`.
pub fn party(day: Int, names: Str, shown: Int = 100) -> ExportCall<Int> {
  guests = names.words().list().map(word => Name.of(word) else panic("that isn't a name"))
  Server.booking.book(march(day), guests, shown)
}

pub fn refusal<T: Owned>(client: TestClient, call: ExportCall<T>) -> Text {
  _ = client.send(call) catch error { return error.message }
  "It wasn't refused."
}

test "a party is charged guest by guest, and never more than was shown" {
  play(() => {
    _ = open_pool()
    (ann, bo) = (resident("ann", "Rivera"), resident("bo", "Chen"))
    expect ann.send(party(6, "Al Bea", shown: 2)) == 2
    expect refusal(bo, party(6, "Cal Dee", shown: 2))
      == "Nothing was booked, since this party now costs 3 points."
    expect bo.send(party(6, "Cal Dee", shown: 3)) == 3
    expect bo.send(party(7, "Cal Dee", shown: 3)) == 2
  })
}

test "a party has to fit the day and the household's allowance" {
  play(() => {
    _ = open_pool()
    (ann, bo) = (resident("ann", "Rivera", allowance: 10), resident("bo", "Chen"))
    expect ann.send(party(6, "A B C D E F")) == 9
    expect refusal(bo, party(6, "G H I")) == "Saturday, March 6 has only 2 places left."
    expect bo.send(party(6, "G H")) == 10
    expect refusal(bo, party(6, "I")) == "Saturday, March 6 is full."
    expect refusal(ann, party(7, "A B"))
      == "This party costs 2 points, and your household has 1 left."
    expect ann.send(party(7, "A")) == 1
  })
}

test "a day in the season can be booked until it ends at the pool" {
  play(() => {
    ann = resident("ann", "Rivera")
    expect refusal(ann, party(1, "Al")) == "Monday, March 1 is outside the season."
    _ = open_pool()
    expect ann.send(party(14, "Al")) == 1
    expect refusal(ann, party(15, "Al")) == "Monday, March 15 is outside the season."
    wait(20h)
    expect ann.send(party(1, "Al")) == 1
    wait(1h)
    expect refusal(ann, party(1, "Bea")) == "Monday, March 1 has already passed."
  })
}

test "a household can't book nobody, or the same guest twice in a day" {
  play(() => {
    _ = open_pool()
    (ann, raul, bo) =
      (resident("ann", "Rivera"), resident("raul", "Rivera"), resident("bo", "Chen"))
    expect refusal(ann, party(6, "")) == "Name at least one guest."
    expect refusal(ann, party(6, "Al Al"))
      == "Al would be on your list twice for Saturday, March 6."
    _ = ann.send(party(6, "Grandma"))
    expect refusal(raul, party(6, "GRANDMA")).contains("twice")
    expect bo.send(party(6, "Grandma")) == 1
  })
}

test "only someone in a household can book" {
  play(() => {
    for outsider in [open_pool(), joined("mal"), invited("gus", :attendant).0] {
      expect outsider.send(party(6, "Al")) fails e and e.kind is :forbidden
    }

    expect anonymous().send(party(6, "Al")) fails e and e.kind is :signed_out
  })
}

// Has three households book at once, and returns how many succeeded.
fn winners(call: ExportCall<Int>) -> Int {
  _ = open_pool()
  rivals = ["ann", "bo", "cy"].map(name => resident(name, name))
  replies = tasks.map_index(rivals.size, i => rivals[i].post_call(call))
  replies.count(reply => reply.status() == 200)
}

test "of three households that race for the cheap places, one gets them" {
  play(() => simulate(only: [], () => { expect winners(party(6, "A B C", shown: 3)) == 1 }))
}

test "of three parties that race to fill a day, only those that fit get in" {
  play(() => simulate(only: [], () => { expect winners(party(6, "A B C")) == 2 }))
}

test "a party is charged once, even if the server crashes or its disk fails" {
  play(() => {
    _ = open_pool()
    ann = resident("ann", "Rivera", allowance: 6)
    same_call = ann.with_header("idempotency-key", "first-party")
    _ = simulate(() => same_call.post_call(party(6, "A B C D")))
    expect same_call.send(party(6, "A B C D")) == 5
    expect refusal(ann, party(6, "E"))
      == "This party costs 2 points, and your household has 1 left."
  })
}
