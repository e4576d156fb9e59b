stet 55 sha384:26ddffcae810c9e652173bd82c143449b901fbec22662ef3d37be99e9c436ea6b13803723d2f2c6d0cbd96cded67af8a

// All that this program may access. If its code needs more, stet check says what to add.
limits src/main.stet
  // Only $1 and $2 are read, but the links on the way to an output can be anywhere.
  may read anything
  may edit $--out, $--report
  only src/symlinks may use system.any_path

// The layers only compute: they can reach no files, and can't import the command.
folder src/config restricted
folder src/matching restricted
folder src/report restricted
folder src/text restricted
