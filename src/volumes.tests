import server/scenarios { anonymous }
import ./account { joined, signed_in }
import ./main { play }

with scenarios

test "only curators see the catalogue, which starts empty" {
  play(() => {
    expect signed_in("admin").send(Server.volumes.list()).is_empty()
    expect joined("sara").send(Server.volumes.list()) fails e and e.kind is :forbidden
    expect anonymous().send(Server.volumes.list()) fails e and e.kind is :signed_out
  })
}
