// A person's email address, under their name. It's how a trainer tells two of one name apart.
pub view Address(email: Str) {
  <small class="address muted" title={email}>{email}</small>
}
