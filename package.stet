stet 55 sha384:26ddffcae810c9e652173bd82c143449b901fbec22662ef3d37be99e9c436ea6b13803723d2f2c6d0cbd96cded67af8a

// All that this program may access. If its code needs more, stet check says what to add.
limits src/main.stet
  may run nothing
  // The usual file can be a link to anywhere only so long as its folder isn't after `may edit`.
  may edit $--scores, $HOME/.local/share/unbreak/scores, $LOCALAPPDATA/unbreak/scores, $XDG_DATA_HOME/unbreak/scores
  may read $HOME/.local/share/unbreak, $LOCALAPPDATA/unbreak, $XDG_DATA_HOME/unbreak
  only src/score_file may use files

limits test/asking_twice.stet
  only test/asking_twice, test/other_game may use files
