stet 55 sha384:26ddffcae810c9e652173bd82c143449b901fbec22662ef3d37be99e9c436ea6b13803723d2f2c6d0cbd96cded67af8a

// All that this program may access. If its code needs more, stet check says what to add.
limits src/main.stet
  // The user's editor can be any program, and its draft is a temporary file.
  may run anything
  only src/notes may use user.any_editor
  may read /etc/localtime, /usr/share/zoneinfo
  may edit $1, desk, $TMPDIR, /dev/tty, /tmp
  only src/saved may use src/board.Board.restore_reporter
  only src/saved may use src/board.Board.add_saved_editor
  only src/saved may use src/board.Board.add_saved_reporter
