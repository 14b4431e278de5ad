ann: begin
ann: put tea 3.00
ann: commit

# Bo's transaction is open when the search team subscribes, so it isn't in their snapshot.
bo: begin
bo: put scone 2.50
subscribe search

ann: begin
ann: put tea 3.20
bo: savepoint mark
bo: put jam 99.00
ann: commit
bo: rollback to mark
bo: commit
