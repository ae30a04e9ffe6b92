import server/scenarios
import ../scenes { with_office }

test "a case closes no later than today, and can be reopened" with scenarios {
  with_office(office => {
    olga = office.officer
    lawsuit = `{"code":"roe","title":"Roe against us","kind":"case"}`
    expect olga.post("/matters", lawsuit).status() == 201
    expect olga.post("/matters", lawsuit).text_at("error") == "taken"

    expect olga.put("/matters/roe/end", `{"ended_on":"2027-03-02"}`).text_at("error") == "in_future"
    expect olga.put("/matters/roe/end", `{"ended_on":"2027-03-01"}`).status() == 200
    expect olga.get("/matters").text_at("items.0.ended_on") == "2027-03-01"

    expect olga.delete("/matters/roe/end").status() == 200
    expect olga.get("/matters").json_at("items.0") == lawsuit
  })
}
