// A person's name with their email address under it, which is how a trainer tells two of one name
// apart.
import ./names { Name }

// How the name is drawn. A `row_link` covers its row of a table, and a `heading` goes on with more
// words after the name.
pub type NameLine = plain | row_link(Href) | heading(ending: Text)

pub view NameAndAddress(name: Str, email: Str, line: NameLine = :plain) {
  match line {
    :plain => <div><Name name={name}/></div>
    :row_link(href) => <a class="row-link" href={href}><Name name={name}/></a>
    :heading(ending) => <h2><Name name={name}/>{ending}</h2>
  }
  <small class="address muted" title={email}>{email}</small>
}
