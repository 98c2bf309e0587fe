import json
import server/scenarios
import ./helpers { expect_bad, with_site }

with scenarios

test "a holder, a revocation's note and a tablet's name have 1 to 200 characters" {
  with_site((admin, _) => {
    for count in [0, 200, 201] {
      label = "é".repeat(count)
      tablet = json.object().put("name", label).put("password", "chief's password").finish()
      for (field, if_accepted, reply) in [
        ("holder", 204, admin.put("/badges/b1", json.object().put("holder", label).finish())),
        (
          "note",
          201,
          admin.post("/badges/b1/revocations", json.object().put("note", label).finish()),
        ),
        ("name", 201, admin.post("/tablets", tablet)),
      ] {
        if count == 200 { expect reply.status() == if_accepted } else { expect_bad(field, reply) }
      }
    }
  })
}
