// Adding, correcting and deleting a household's projects.
import calls { Edit, Seen }
import server/backend { Tx, User }
import ../share/project { Project, ProjectDetails, most_projects }
import ./access
import ./dates { check_has_come }
import ./state { HomeProjects, State }

// Returns the new project's id.
export mutation add(
  user: User,
  edit db: State,
  edit tx: Tx,
  home_id: Text,
  details: ProjectDetails,
) -> Int {
  spec was = (old db).projects_of(home_id).list
  claim changes_only_projects_of(home_id, old db, db)
  claim succeeds
    == ((old db).lives_in(user.id, home_id)
      and state.has_come(details.date, tx.now)
      and was.size < 50)
  claim if succeeds {
    db.projects_of(home_id).list == was + [Project { id: result, details }]
  }

  home = access.home_to_change(db, user, home_id)
  saved = access.own_projects(db, user)
  check_has_come(details.date, tx.now, field: "date")
  if saved.list.size >= most_projects {
    fail calls.invalid("A home can have {most_projects} projects. Delete one first.")
  }

  id = saved.last_id + 1
  db.projects.put(home.id, HomeProjects {
    list: saved.list + [Project { id, details }],
    last_id: id,
  })

  id
}

export mutation correct(
  user: User,
  edit db: State,
  edit tx: Tx,
  home_id: Text,
  id: Int,
  change: Edit<ProjectDetails>,
) -> ProjectDetails {
  spec was = (old db).projects_of(home_id).list
  claim changes_only_projects_of(home_id, old db, db)
  claim if succeeds {
    db.projects_of(home_id).list
      == was.map(it => if it.id == id { Project { id, details: result } } else { it })
  }

  home = access.home_to_change(db, user, home_id)
  saved = access.own_projects(db, user)
  project = find(saved, id)
  details = change.over(project.details)
  if details.date != project.details.date { check_has_come(details.date, tx.now, field: "date") }
  list = saved.list.map(it => if it.id == id { Project { id, details } } else { it })
  db.projects.put(home.id, HomeProjects { ..saved, list })
  details
}

export mutation delete(user: User, edit db: State, home_id: Text, seen: Seen<Project>) {
  spec was = (old db).projects_of(home_id).list
  claim changes_only_projects_of(home_id, old db, db)
  claim if succeeds {
    db.projects_of(home_id).list == was.filter(it => it.id != seen.value.id)
  }

  home = access.home_to_change(db, user, home_id)
  saved = access.own_projects(db, user)
  seen.check_unchanged(find(saved, seen.value.id))
  list = saved.list.filter(it => it.id != seen.value.id)
  db.projects.put(home.id, HomeProjects { ..saved, list })
}

fn find(saved: HomeProjects, id: Int) -> Project {
  saved.list.first_where(it => it.id == id)
    else fail calls.not_found("That project has been deleted.")
}

// No other home's projects change, and nothing is copied to a table that outsiders can see.
spec fn changes_only_projects_of(home_id: Str, before: State, after: State) -> Bool {
  identical(after, State { ..before, projects: after.projects })
    and after.projects.differs_only_at(before.projects, home_id)
}
