import ../../src/people { Person }

// Workers choose their own names, and many share one, so only the address says who this is.
pub view WorkerName(id: Text, name: Text, team: List<Person>) {
  <p>
    <b>{name}</b>
    if team.first_where(person => person.id == id) is some(person) {
      " "<span class="muted address">{person.email}</span>
    }
  </p>
}
