stet 55 sha384:26ddffcae810c9e652173bd82c143449b901fbec22662ef3d37be99e9c436ea6b13803723d2f2c6d0cbd96cded67af8a

// All that this program may access. If its code needs more, stet check says what to add.
limits src/main.stet
  may read args
  may edit $1
  only src/main, src/storage may use files
  // A query has to go through its session's transaction, which notes it for the conflict check.
  only src/transaction may use src/bookmarks.stet
  only src/transaction may use src/tallies.stet
  only src/bookmarks, src/tallies, src/transaction may use src/layers.stet
  only src/transaction may use src/rows.Rows.find_one
  only src/layers may use src/rows.Rows.find
  only src/layers, src/tallies may use src/rows.Rows.get
  only src/tallies may use src/rows.Rows.size_of
  only src/bookmarks may use src/rows.Rows.smallest_bucket
  only src/bookmarks may use src/rows.Rows.find_from
  only src/report, src/storage may use src/rows.Rows.contents
  only src/database may use src/transaction.Transaction.new
  only src/database may use src/transaction.Transaction.rebased
