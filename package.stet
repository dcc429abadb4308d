stet 55 sha384:26ddffcae810c9e652173bd82c143449b901fbec22662ef3d37be99e9c436ea6b13803723d2f2c6d0cbd96cded67af8a

// All that this program may access. If its code needs more, stet check says what to add.
limits src/main.stet
  may read $--jobs, $HOME/.config/catchup/jobs.conf, $XDG_CONFIG_HOME/catchup/jobs.conf, /usr/share/zoneinfo, /proc/self/fd, /proc/self/fd/1, /proc/self/fd/2
  may edit $--state, $HOME/.local/state/catchup, $XDG_STATE_HOME/catchup
  may run /bin/sh -c -- *
  only src/launcher may use exec.start
