import tasks
import server/scenarios { move_clock }
import ./main { with_server }
import ./testing/scene { skip_to, statuses }
import ./testing/school {
  Desk, drilled, fact_by_fact, new_desk, new_room, new_student, new_tablet, next, plan_class,
  plan_student, post, recall_family, student_path,
}

with scenarios

test "a new student starts with the five smallest families" {
  with_server(() => {
    reply = next(new_desk("ann"))
    expect reply.text_at("name") == "ann's student"
    expect reply.int_at("time_limit_ms") == 3000 and reply.int_at("items.size") == 5
    expect reply.json_at("items.1") == `{"family":[0,1,1],"facts":["0+1","1+0","1-0","1-1"]}`
  })
}

test "a family comes back at once if wrong, the next day if slow, and in two days if quick" {
  with_server(() => {
    desk = new_desk("ann")
    _ = (post(desk, "a", "4+4", 8), post(desk, "b", "8-4", 4))
    _ = (post(desk, "c", "5+5", 10), post(desk, "d", "10-5", 5, took_ms: 9000))
    _ = (post(desk, "e", "6+6", 12), post(desk, "f", "12-6", 7))
    expect next(desk).json_at("items.0") == `{"family":[6,6,12],"facts":["12-6","6+6"]}`
    expect next(desk).json_at("items.1.family") == "[0,0,0]"

    skip_to("2027-03-02T15:00:00Z")
    expect next(desk).json_at("items.1.family") == "[5,5,10]"
    expect next(desk).json_at("items.2.family") == "[0,0,0]"

    skip_to("2027-03-03T15:00:00Z")
    expect next(desk).json_at("items.2.family") == "[4,4,8]"
  })
}

test "a review comes due at the school's midnight" {
  with_server(() => {
    desk = new_desk("ann")
    _ = (post(desk, "a", "4+4", 8), post(desk, "b", "8-4", 4))
    skip_to("2027-03-03T04:58:00Z")
    expect next(desk).json_at("items.0.family") == "[0,0,0]"
    skip_to("2027-03-03T05:00:00Z")
    expect next(desk).json_at("items.0.family") == "[4,4,8]"
  })
}

test "a tablet can't ask about another class's student" {
  with_server(() => {
    (anns, bos) = (new_desk("ann"), new_desk("bo"))
    expect next(Desk { ..copy anns, tablet: bos.tablet }).status() == 404
  })
}

test "new families follow the plan's order" {
  with_server(() => {
    room = new_room()
    _ = plan_class(room.class, `{"topics":["8-3","make 10","doubles"]}`)
    expect drilled(room.zoe) == "[3,5,8] [0,10,10] [1,9,10] [2,8,10] [3,7,10]"
  })
}

test "shaky families outside the plan hold nothing up, and come back when they're planned" {
  with_server(() => {
    room = new_room()
    for missed in ["0+0", "0+1", "0+2", "1+1", "0+3"] { _ = post(room.zoe, missed, missed, 99) }
    before = fact_by_fact(room.zoe)
    for (body, families) in [
      (`{"topics":["make 10"]}`, "[0,10,10] [1,9,10] [2,8,10] [3,7,10] [4,6,10]"),
      (`{"topics":["make 10"],"families_per_day":6}`, "[0,10,10]"),
      (`{"topics":["make 10","1+1"]}`, "[1,1,2] [0,10,10] [1,9,10] [2,8,10] [3,7,10]"),
      ("\{}", "[0,0,0] [0,1,1] [0,2,2] [1,1,2] [0,3,3]"),
    ] {
      _ = plan_class(room.class, body)
      expect drilled(room.zoe) == families and fact_by_fact(room.zoe) == before
    }
  })
}

test "the plan's order only breaks ties between reviews" {
  with_server(() => {
    room = new_room()
    recall_family(room.zoe, "Monday", "1+1")
    skip_to("2027-03-02T15:00:00Z")
    for double in ["2+2", "3+3"] { recall_family(room.zoe, "Tuesday", double) }
    skip_to("2027-03-04T15:00:00Z")
    _ = post(room.zoe, "a", "4+4", 9)
    _ = plan_class(room.class, `{"topics":["5+5","3+3","2+2","1+1","4+4"]}`)
    expect drilled(room.zoe) == "[4,4,8] [1,1,2] [3,3,6] [2,2,4] [5,5,10]"
  })
}

test "a daily number ends the drill, but a miss can always be put right" {
  with_server(() => {
    room = new_room()
    two_a_day = `{"topics":["make 10"],"families_per_day":2}`
    _ = plan_class(room.class, two_a_day)
    expect drilled(room.zoe) == "[0,10,10] [1,9,10]"
    recall_family(room.zoe, "Monday", "0+10")
    expect drilled(room.zoe) == "[1,9,10]"

    for (asked, given) in [("1+9", 11), ("9+1", 10), ("10-1", 9), ("10-9", 1)] {
      _ = post(room.zoe, asked, asked, given)
    }

    expect drilled(room.zoe) == "[1,9,10]"
    for body in [`{"topics":["make 10"],"families_per_day":1}`, two_a_day] {
      _ = plan_class(room.class, body)
      expect drilled(room.zoe) == "[1,9,10]"
    }

    _ = post(room.zoe, "put right", "1+9", 10)
    expect drilled(room.zoe) == "" and drilled(room.max) == "[0,10,10] [1,9,10]"
    skip_to("2027-03-02T15:00:00Z")
    expect drilled(room.zoe) == "[1,9,10] [2,8,10]"
  })
}

test "a review that doesn't fit stays due" {
  with_server(() => {
    room = new_room()
    for double in ["1+1", "2+2", "3+3"] { recall_family(room.zoe, "Monday", double) }
    skip_to("2027-03-03T15:00:00Z")
    _ = plan_class(room.class, `{"topics":["3+3","2+2","1+1","4+4"],"families_per_day":2}`)
    expect drilled(room.zoe) == "[3,3,6] [2,2,4]"
    for double in ["3+3", "2+2"] { recall_family(room.zoe, "Wednesday", double) }
    expect drilled(room.zoe) == ""

    report = room.class.teacher.get("{student_path(room.zoe)}/progress")
    expect report.json_at("items.0.family") == "[1,1,2]"
    expect report.text_at("items.0.next_review") == "2027-03-03"
    skip_to("2027-03-04T15:00:00Z")
    expect drilled(room.zoe) == "[1,1,2] [4,4,8]"
  })
}

test "places come back at the school's midnight, and a late retry uses none" {
  with_server(() => {
    room = new_room()
    _ = plan_class(room.class, `{"topics":["doubles"],"families_per_day":1}`)
    recall_family(room.zoe, "Monday", "3+5")
    skip_to("2027-03-02T04:58:00Z")
    expect drilled(room.zoe) == ""
    skip_to("2027-03-02T05:00:00Z")
    recall_family(room.zoe, "Monday", "3+5")
    expect drilled(room.zoe) == "[0,0,0]"
  })
}

test "two tablets that use a student's last place at once both count, and can both be put right" {
  with_server(() => {
    room = new_room()
    _ = plan_class(room.class, `{"topics":["doubles"],"families_per_day":1}`)
    desks = [copy room.zoe, Desk { ..copy room.zoe, tablet: new_tablet(room.class).client }]
    simulate(only: [], () => {
      replies = tasks.map_index(2, i => post(desks[i], "{i}", ["2+2", "1+1"][i], 9))
      expect statuses(replies) == [200, 200]
    })

    expect drilled(room.zoe) == "[1,1,2] [2,2,4]"
  })
}

test "a student's own plan changes only their drill" {
  with_server(() => {
    room = new_room()
    _ = plan_class(room.class, `{"topics":["make 10"],"families_per_day":2}`)
    _ = plan_student(room.zoe, `{"topics":["doubles"]}`)
    _ = plan_student(room.max, `{"families_per_day":3}`)
    expect drilled(room.zoe) == "[0,0,0] [1,1,2]"
    expect drilled(room.max) == "[0,10,10] [1,9,10] [2,8,10]"
  })
}

const two_a_day_within_3 = `{"topics":["within 3"],"families_per_day":2}`

// From Monday to Wednesday, each quickly answers all of [0,0,0], [0,1,1] and [0,2,2].
fn master_three_families(desks: [Desk], skips_the_last: Desk? = none) {
  for day in ["Monday", "Tuesday", "Wednesday"] {
    for desk in desks {
      for sum in ["0+0", "0+1", "0+2"] {
        is_skipped =
          day == "Wednesday" and sum == "0+2" and desk.student_id == skips_the_last?.student_id
        if not is_skipped { recall_family(desk, day, sum) }
      }
    }

    move_clock(24h)
  }
}

test "a student who has mastered all that they've started gets a new family in the last place" {
  with_server(() => {
    room = new_room()
    _ = plan_class(room.class, two_a_day_within_3)
    master_three_families([room.zoe])
    move_clock(24h)
    expect drilled(room.zoe) == "[0,0,0] [1,1,2]"
    recall_family(room.zoe, "Friday", "0+0")
    expect drilled(room.zoe) == "[1,1,2]"
    recall_family(room.zoe, "Friday", "1+1")
    expect drilled(room.zoe) == ""
    move_clock(24h)
    expect drilled(room.zoe) == "[0,1,1] [0,2,2]"
  })
}

test "a review keeps the last place if it's shaky, or if something isn't mastered yet" {
  with_server(() => {
    room = new_room()
    _ = plan_class(room.class, two_a_day_within_3)
    (sam, ivy) = (
      Desk { ..copy room.max, student_id: new_student(room.class, "Sam") },
      Desk { ..copy room.max, student_id: new_student(room.class, "Ivy") },
    )
    master_three_families([sam, room.max, ivy], skips_the_last: ivy)
    _ = post(sam, "a", "0+2", 9)
    _ = (post(room.max, "a", "0+0", 9), post(room.max, "b", "0+1", 9))
    move_clock(24h)
    expect drilled(sam) == "[0,2,2] [1,1,2]"
    expect drilled(room.max) == "[0,0,0] [0,1,1]"
    expect drilled(ivy) == "[0,2,2] [0,0,0]"
  })
}

test "only the families in the plan count toward having mastered all that's started" {
  with_server(() => {
    desk = new_desk("ann")
    _ = post(desk, "missed", "9+9", 17)
    for day in ["Monday", "Tuesday", "Wednesday"] {
      recall_family(desk, day, "0+0")
      move_clock(24h)
    }

    move_clock(24h)
    for (topic, families) in [
      ("doubles", "[9,9,18]"),
      ("within 3", "[0,1,1]"),
      ("0+0", "[0,0,0]"),
    ] {
      _ = plan_class(desk.class, "\{\"topics\":[\"{topic}\"],\"families_per_day\":1}")
      expect drilled(desk) == families
    }
  })
}
