stet 55 sha384:26ddffcae810c9e652173bd82c143449b901fbec22662ef3d37be99e9c436ea6b13803723d2f2c6d0cbd96cded67af8a

// All that this program may access. If its code needs more, stet check says what to add.
limits src/main.stet
  may connect to $--socket
  may listen on $--socket
  // The server counts the files that it was started with, a batch reads the server's limit, and a
  // command's helper finds its processes and their pipes.
  may read /proc
  // This is the plan of a batch.
  may read $1
  may edit $--out, $TMPDIR, /tmp
  // The user chooses the export, and each report's command. A helper also runs /bin/sh, to open its
  // command's pipes through /proc.
  may run anything
  only src/user_command may use exec.any_program
