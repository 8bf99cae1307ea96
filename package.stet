stet 55 sha384:26ddffcae810c9e652173bd82c143449b901fbec22662ef3d37be99e9c436ea6b13803723d2f2c6d0cbd96cded67af8a

// All that this program may access. If its code needs more, stet check says what to add.
limits src/main.stet
  may run nothing
  // --save can name a file anywhere, and no narrower line covers its folders and the lock beside it.
  may edit anything
  only src/save_file, src/save_links, src/save_lock, test/run may use files
  only src/save_links may use file_details.resolve_link, system.any_path, system.Path.parent
