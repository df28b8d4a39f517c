// How a teammate is named to the lead, who is the only one that's sent their address.
import ../../src/team { Member }

pub fn name_and_address(member: Member) -> Text {
  if member.address is some(address) { "{member.name} ({address})" } else { member.name }
}

pub fn distinct_name(member: Member) -> Text {
  if member.shares_name { name_and_address(member) } else { member.name }
}
