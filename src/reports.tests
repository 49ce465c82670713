import csv
import server/scenarios { start }
import ./main { with_server }
import ./testing/scene { run_sql, skip_to }
import ./testing/school {
  Desk, new_class, new_desk, new_room, new_student, plan_class, plan_student, post, recall_family,
}

with scenarios

// Masters 4+4=8 and the fact 5+5 over three days, and is slow at 10-5 on the last.
fn practice(desk: Desk) {
  for day in 2..=4 {
    skip_to("2027-03-0{day}T15:00:00Z")
    _ = (
      post(desk, "a{day}", "4+4", 8),
      post(desk, "b{day}", "8-4", 4),
      post(desk, "c{day}", "5+5", 10),
    )
  }

  _ = post(desk, "d", "10-5", 5, took_ms: 9000)
}

test "a teacher sees each student's mastered and shaky families" {
  with_server(() => {
    desk = new_desk("ann")
    (teacher, path) = (desk.class.teacher, "{desk.class.path}/progress")
    _ = new_student(desk.class, "Abe")
    practice(desk)
    expect teacher.get(path).json_at("items.0")
      == `{"id":2,"name":"Abe","mastered":[],"shaky":[],"planned":66,"planned_mastered":0}`
    expect teacher.get(path).json_at("items.1.mastered") == "[[4,4,8]]"
    expect teacher.get(path).json_at("items.1.shaky") == "[[5,5,10]]"

    _ = post(desk, "e", "4+4", 9)
    expect teacher.get(path).json_at("items.1.mastered") == "[[4,4,8]]"
    expect teacher.get(path).json_at("items.1.shaky") == "[[4,4,8],[5,5,10]]"
  })
}

test "a student's report shows the days behind each fact" {
  with_server(() => {
    desk = new_desk("ann")
    practice(desk)
    report = desk.class.teacher.get("{desk.class.path}/students/{desk.student_id}/progress")
    expect report.int_at("items.size") == 2 and report.json_at("items.0.is_mastered") == "true"
    expect report.json_at("items.1")
      == `{"family":[5,5,10],"is_mastered":false,"is_shaky":true,`
        + `"next_review":"2027-03-05","facts":[`
        + `{"fact":"5+5","is_mastered":true,"quick_days":["2027-03-02","2027-03-03","2027-03-04"]},`
        + `{"fact":"10-5","is_mastered":false,"quick_days":[],"missed_on":"2027-03-04"}]}`
  })
}

test "a new time zone keeps the days of earlier answers, and going back a day ends no shakiness" {
  with_server(() => {
    desk = new_desk("ann")
    _ = (post(desk, "a", "4+4", 8), post(desk, "b", "4+4", 9))
    start(["SCHOOL_TIME_ZONE=Pacific/Honolulu"])  // It's still Sunday there.
    _ = post(desk, "c", "4+4", 8)
    report = desk.class.teacher.get("{desk.class.path}/students/{desk.student_id}/progress")
    expect report.json_at("items.0.facts.0.quick_days") == `["2027-03-01","2027-02-28"]`
    expect report.json_at("items.0.is_shaky") == "true"
  })
}

fn downloaded(desk: Desk, query: Str = "") -> List<List<Text>> {
  reply = desk.class.teacher.get("{desk.class.path}/progress.csv{query}")
  expect reply.header("content-type") == sheets.content_type
  expect reply.header("content-disposition").contains("class-1-progress.csv")
  csv.rows(reply.body.trim_prefix("\u{feff}"), ',')
}

test "the download has each student's standing in each family" {
  with_server(() => {
    desk = new_desk("ann")
    practice(desk)
    _ = (post(desk, "e", "4+4", 9), post(desk, "f", "3+5", 8))
    rows = downloaded(desk)
    expect rows.size == 2 and rows[0].size == 4 + 66
    cells = Map.of_pairs(List.filled_by(70, i => (rows[0][i], rows[1][i])))
    expect cells.get("student") == "ann's student"
    expect cells.get("families mastered") == "1" and cells.get("facts mastered") == "3"
    expect cells.get("4+4=8") == "mastered" and cells.get("5+5=10") == "shaky"
    expect cells.get("3+5=8") == "learning" and cells.get("0+0=0") == "not started"
  })
}

test "a class's reports keep its students' progress apart" {
  with_server(() => {
    desk = new_desk("ann")
    abes = Desk { ..copy desk, student_id: new_student(desk.class, "Abe") }
    practice(desk)
    _ = post(abes, "a", "4+4", 9)
    report = desk.class.teacher.get("{desk.class.path}/progress")
    expect report.json_at("items.0")
      == `{"id":2,"name":"Abe","mastered":[],"shaky":[[4,4,8]],"planned":66,"planned_mastered":0}`
    expect report.json_at("items.1")
      == `{"id":1,"name":"ann's student","mastered":[[4,4,8]],"shaky":[[5,5,10]],`
        + `"planned":66,"planned_mastered":1}`
    expect downloaded(desk)[1..].map(row => row[..4].join(","))
      == ["2,Abe,0,0", "1,ann's student,1,3"]
  })
}

test "a student's name can't break a row, or run as a formula" {
  with_server(() => {
    desk = new_desk("ann")
    _ = (new_student(desk.class, "=1+1"), new_student(desk.class, "O\"Hara,\nZoë"))
    expect downloaded(desk).map(row => row[1])
      == ["student", "'=1+1", "ann's student", "O\"Hara,\nZoë"]
  })
}

test "reports count each student's planned families, and the download can leave out the rest" {
  with_server(() => {
    room = new_room()
    for day in 2..=4 {
      for double in ["1+1", "4+4"] { recall_family(room.zoe, "day {day}", double) }
      skip_to("2027-03-0{day}T15:00:00Z")
    }

    _ = post(room.max, "a", "0+2", 3)
    plain = room.class.teacher.get("{room.class.path}/progress.csv")
    _ = plan_class(room.class, `{"topics":["make 2"]}`)
    _ = plan_student(room.max, `{"topics":["3+5","1+1"]}`)

    report = room.class.teacher.get("{room.class.path}/progress")
    expect report.int_at("items.0.planned") == 2 and report.int_at("items.0.planned_mastered") == 0
    expect report.int_at("items.1.planned") == 2 and report.int_at("items.1.planned_mastered") == 1
    expect downloaded(room.zoe, "?only=planned").map(row => row.join(",")) == [
      "id,student,families mastered,facts mastered,families planned,planned families mastered,"
        + "0+2=2,1+1=2,3+5=8",
      "1,Max,0,0,2,0,shaky,not started,not started",
      "2,Zoe,2,4,2,1,not started,mastered,not planned",
    ]
    expect room.class.teacher.get("{room.class.path}/progress.csv").body == plain.body
  })
}

test "the planned columns are the students', and not the class's" {
  with_server(() => {
    desk = new_desk("ann")
    expect downloaded(desk, "?only=planned")[1][4..].join(",") == "66,0" + ",not started".repeat(66)
    _ = plan_class(desk.class, `{"topics":["doubles"]}`)
    _ = plan_student(desk, `{"topics":["9+9","8-3"]}`)
    expect downloaded(desk, "?only=planned")[0][6..] == ["3+5=8", "9+9=18"]
    _ = desk.class.teacher.delete("{desk.class.path}/students/{desk.student_id}")
    expect downloaded(desk, "?only=planned").map(row => Int(row.size)) == [6]
  })
}

test "any other value of `only` is refused, and other parameters are ignored" {
  with_server(() => {
    desk = new_desk("ann")
    for query in [
      "only=all", "only=", "only", "only=Planned", "only=planned&only=all", "only=all&only=planned",
    ] {
      status = desk.class.teacher.get("{desk.class.path}/progress.csv?{query}").status()
      expect (query, status) == (query, 400)
    }

    expect downloaded(desk, "?term=spring") == downloaded(desk)
  })
}

// A test counts a request's CPU time in steps, so twice the largest class stands for the largest on
// a machine that's slow or busy.
test "the largest class's reports are sent with time to spare, once everything is mastered" {
  set_time_limit(5m)
  with_server(() => {
    class = new_class("ann")
    run_sql("insert into student (class_id, name) select 1, 'Max' from generate_series(1, 400)")
    run_sql("""
      insert into card
      select student.id, fact, '2027-03-09', 8, '2027-03-01', '\{2027-02-23,2027-02-25,2027-03-01}'
      from student, generate_series(0, 10) a, generate_series(0, 10) b,
        unnest(array[a || '+' || b, a + b || '-' || b]) fact
      """)
    sheet = class.teacher.get("{class.path}/progress.csv")
    expect sheet.status() == 200 and sheet.body.count(",66,242,") == 400
    expect class.teacher.get("{class.path}/progress").int_at("items.399.mastered.size") == 66

    // The longest search: only the last of 100 topics has most of the families.
    run_sql("update student set topics = array_fill('20-10'::text, array[99]) || 'within 20'::text")
    planned = class.teacher.get("{class.path}/progress.csv?only=planned")
    expect planned.status() == 200 and planned.body.count(",66,242,66,66,") == 400
    expect class.teacher.get("{class.path}/progress").int_at("items.399.planned_mastered") == 66
  })
}
