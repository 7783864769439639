import server/scenarios
import ./cast { with_team }
import ./main { play }

with scenarios

test "only a reviewer can be made the lead, and only by the lead or the writer" {
  play(() => {
    team = with_team()
    promoting = Server.team.make_lead(team.id, team.id_of("Rae"))
    expect team.rae.send(promoting) fails e and e.kind is :forbidden
    expect team.wren.send(Server.team.make_lead(team.id, team.id_of("Wren"))) fails e
      and e.message == "They aren't a reviewer on this project."
    team.wren.send(promoting)
    roles = team.lee.send(Server.team.get(team.id)).members.map(member => member.role)
    expect roles == [:writer, :reviewer, :lead, :reviewer]
  })
}

test "a former lead who is removed loses the project, and the invitations that they sent" {
  play(() => {
    team = with_team()
    team.lee.send(Server.invitations.invite(team.id, "lee-at-home@example.com"))
    removing = Server.team.remove(team.id, team.id_of("Lee"))
    expect team.lee.send(removing) fails e and e.message == "Make someone else the lead first."
    team.lee.send(Server.team.make_lead(team.id, team.id_of("Rae")))
    team.rae.send(Server.invitations.invite(team.id, "kit@example.com"))
    expect team.wren.send(removing) fails e and e.kind is :forbidden
    expect team.sam.send(removing) fails e and e.kind is :forbidden
    team.rae.send(removing)
    expect team.lee.send(Server.team.get(team.id)) fails e and e.kind is :not_found
    expect team.rae.send(Server.team.get(team.id)).invited == ["kit@example.com"]
  })
}
