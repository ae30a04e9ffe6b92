import server/scenarios
import ../scenes { with_office }

test "a schedule is registered once, and its period can change" with scenarios {
  with_office(office => {
    minutes = `{"code":"board","title":"Minutes","period":"permanent","start":"last_date"}`
    expect office.counsel.post("/schedules", minutes).status() == 403
    expect office.officer.post("/schedules", minutes).status() == 201
    expect office.officer.post("/schedules", minutes).text_at("error") == "taken"
    expect office.counsel.get("/schedules").json_at("items.0") == minutes

    expect office.officer.patch("/schedules/board", `{"period":{"years":-1}}`).status() == 400
    expect office.officer.patch("/schedules/board", `{"period":{"months":18}}`).status() == 200
    expect office.counsel.get("/schedules").int_at("items.0.period.months") == 18
  })
}
