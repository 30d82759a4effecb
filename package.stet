stet 56 sha384:658c0ceddce032c2ec93ad0d6c2df790ca35b82e3f3ce2910de0543e517042ed50e513aa28f6096ac7d51be6bb79e9c1

// The sites that the page may load from or send to. It checks each address against this as it runs (stet doc NEEDS, Pages).
limits site
  may connect to self

  // Highlighting can't change a note, since the code that chooses and times notes can't see it.
  only site/src/views/chooser, site/src/views/guide, site/src/views/hide may use site/src/spotlight.stet except site/src/spotlight.toggle, site/src/spotlight.strike
  only site/src/keyboard, site/src/views/xylophone may use site/src/session.tap, site/src/session.press

ui site/
