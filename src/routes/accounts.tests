import server/scenarios { kill, start }
import ../cellar { signers }
import ../samples { letters }
import ../scenes { sign, with_office }

test "logging out ends that session alone, and no signature" with scenarios {
  with_office(office => {
    office.pack("b1", [letters()])
    expect sign(office.finance, "approve", "b1") == "awaiting_approval"
    (first, second) = (office.finance, scenes.log_in("fay"))
    expect first.post("/logout", "").status() == 204
    if each(false, true) {
      kill()
      start([])
    }

    expect first.get("/me").status() == 401 and second.get("/me").status() == 200
    expect signers(office, "b1") == ["fay"]
  })
}
