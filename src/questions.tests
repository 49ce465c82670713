import server/scenarios { Reply }
import ./answers { Desk, new_desk, post, skip_to }
import ./main { with_server }

with scenarios

fn next(desk: Desk) -> Reply { desk.tablet.get("/students/{desk.student_id}/next") }

test "a new student starts with the five smallest families" {
  with_server(() => {
    reply = next(new_desk("ann"))
    expect reply.text_at("name") == "ann's student"
    expect reply.int_at("time_limit_ms") == 3000 and reply.int_at("items.size") == 5
    expect reply.json_at("items.1") == `{"family":[0,1,1],"facts":["0+1","1+0","1-0","1-1"]}`
  })
}

test "a family comes back at once if wrong, the next day if slow, and in two days if quick" {
  with_server(() => {
    desk = new_desk("ann")
    _ = (post(desk, "a", "4+4", 8), post(desk, "b", "8-4", 4))
    _ = (post(desk, "c", "5+5", 10), post(desk, "d", "10-5", 5, took_ms: 9000))
    _ = (post(desk, "e", "6+6", 12), post(desk, "f", "12-6", 7))
    expect next(desk).json_at("items.0") == `{"family":[6,6,12],"facts":["12-6","6+6"]}`
    expect next(desk).json_at("items.1.family") == "[0,0,0]"

    skip_to("2027-03-02T15:00:00Z")
    expect next(desk).json_at("items.1.family") == "[5,5,10]"
    expect next(desk).json_at("items.2.family") == "[0,0,0]"

    skip_to("2027-03-03T15:00:00Z")
    expect next(desk).json_at("items.2.family") == "[4,4,8]"
  })
}

test "a review comes due at the school's midnight" {
  with_server(() => {
    desk = new_desk("ann")
    _ = (post(desk, "a", "4+4", 8), post(desk, "b", "8-4", 4))
    skip_to("2027-03-03T04:58:00Z")
    expect next(desk).json_at("items.0.family") == "[0,0,0]"
    skip_to("2027-03-03T05:00:00Z")
    expect next(desk).json_at("items.0.family") == "[4,4,8]"
  })
}

test "a tablet can't ask about another class's student" {
  with_server(() => {
    (anns, bos) = (new_desk("ann"), new_desk("bo"))
    expect next(Desk { ..copy anns, tablet: bos.tablet }).status() == 404
  })
}
