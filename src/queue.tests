import server/scenarios
import ./account { signed_in }
import ./helpers { add_client, add_commission, holds, planned, ready_titles }
import ./main { play }

with scenarios

test "stages are sorted by their own client's limit, and listed by when they're due" {
  play(() => {
    ida = signed_in("ida")
    (fox, owl) = (add_client(ida, "Fox", 500), add_client(ida, "Owl", 100))
    add_commission(ida, fox, "Book", [
      planned("Finals", 1200, "2099-01-01"),
      planned("Cover", 500.01, "2027-04-01"),
      planned("Sketches", 500, "2027-03-20"),
    ])
    add_commission(ida, owl, "Map", [
      planned("Ink", 150, "2027-04-01"),
      planned("Color", 400, "2026-12-31"),
      planned("Roughs", 80, "2027-03-05"),
    ])

    expect ready_titles(ida) == ["Roughs", "Sketches"]
    expect holds(ida) == ["Color 300.00", "Cover 0.01", "Ink 50.00", "Finals 700.00"]
  })
}

test "a commission needs a client and a stage" {
  play(() => {
    ida = signed_in("ida")
    expect add_commission(ida, "nobody", "Book", [planned("Art", 1)]) fails e
      and e.kind is :not_found
    expect add_commission(ida, add_client(ida, "Fox", 500), "Book", []) fails e
      and e.message == "A commission needs at least one stage."
  })
}
