# Without the rules, db would go to beta, where its replica has every block.
node alpha 100
  volume db      1-20
  volume db-log  21-30
  volume archive 101-160

node beta 100
  volume replica 1-20

node gamma 100

stay archive
together db db-log
apart db replica
