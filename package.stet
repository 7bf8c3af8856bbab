stet 56 sha384:658c0ceddce032c2ec93ad0d6c2df790ca35b82e3f3ce2910de0543e517042ed50e513aa28f6096ac7d51be6bb79e9c1

// The sites that the page may load from or send to. It checks each address against this as it runs (stet doc NEEDS, Pages).
limits site
  may connect to self

  // The claims on a step, an act and the opening say how the stories, snacks and names may change.
  // These lines keep other modules from changing them where those claims wouldn't see it.
  only site/src/party/party may use site/src/rules/stories.Lore.new, site/src/rules/snacks.Snacks.new
  only site/src/party/party may use site/src/rules/roster.Roster.new
  only site/src/party/doors may use site/src/rules/roster.Roster.name_newcomer
  only site/src/party/opening, site/src/party/doors may use site/src/rules/stories.Lore.admit
  only site/src/party/doors may use site/src/rules/stories.Lore.forget
  only site/src/party/listening may use site/src/rules/stories.Lore.listen
  only site/src/party/party may use site/src/party/listening.listen, site/src/party/doors.come_and_go

  // The same goes for the favors.
  only site/src/party/party may use site/src/party/favors.Favors.new
  only site/src/party/asking may use site/src/party/favors.Favors.ask
  only site/src/party/granting may use site/src/party/favors.Favors.pass_beat

ui site/
