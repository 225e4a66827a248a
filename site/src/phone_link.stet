// Every phone number that can be tapped is drawn by this.
import ../../share/details { dialed }

pub view PhoneLink(phone: Str) {
  if dialed(phone) is some(keys) and Href.tel(keys) is some(address) {
    <a href={address}>{phone}</a>
  } else {
    <span>{phone}</span>
  }
}
