// The routes by which admins manage accounts. Nobody signs up by themselves.
import json { Json }
import server/account { Password }
import server/http { Created, Reply, Request, Response, Staff }
import server/members
import server/verbs { Verbs }
import ./access { Role }
import ./keys
import ./state { database }

pub fn add_routes(edit router: http.Router<Text>) {
  router.read("GET /people", list)
  router.write("DELETE /people/:id", remove)
  router.with(members.slow, group => group.write("POST /people", add))
}

data Person is Json { id: Text, name: Text, role: Role }
data People is Json { people: List<Person> }
data NewPerson is Json { name: Text, password: Text, role: Role, admin_password: Password }

fn list(_: Staff<Text>) -> People {
  people = database.members().list().items.map(member => {
    role = Role.all.first_where(each => each.rank == member.role)
      else panic("every member is given a Role's rank")
    Person { id: member.id, name: member.name, role }
  })

  People { people }
}

fn add(admin: Staff<Text>, request: Request, new: NewPerson) -> Response {
  // Nobody is added until this caller's own password has been confirmed.
  claim before members.add_account(_, _, _, _) {
    any members.confirm_password(_, by, _, _) returned _ { by.id == admin.id }
  }

  permission = access.permission_to_add(request, admin, new.admin_password)
  password = members.hash_password(new.password, database)
  database.write(request, admin, (_, tx) => {
    member = members.add_account(edit tx, new.name, password, database)
    members.set_role(edit tx, member.id, new.role.rank, permission, database)
    Created(Person { id: member.id, name: member.name, role: new.role }).respond()
  })
}

fn remove(admin: Staff<Text>, request: Request, id: Str) -> Response {
  database.write(request, admin, (state, tx) => {
    members.remove_account(edit tx, id, access.permission_to_remove(admin, id), database)
    keys.revoke_all_made_by(state, edit tx, id)
    http.empty(204)
  })
}
