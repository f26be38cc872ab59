// Tells when two spellings are one email address.
import smtp

// Mail usually has a domain such as müller.de in its ASCII form, xn--mller-kva.de. Keys are made
// from this spelling, so read identity.stet before changing it.
pub fn standard_spelling(address: Str) -> Text {
  (local_part, some(domain)) = address.cut_last('@') else return address.lower_ascii()

  // smtp converts a domain only if what's before the @ is ASCII, so that's left out.
  stand_in = smtp.Address.parse_international("a@{domain}") else return address.lower_ascii()
  "{local_part}{stand_in.with_ascii_domain().as_str().trim_prefix("a")}".lower_ascii()
}
