#!/bin/sh
# Runs the built program, $PROGRAM, on the example in README.md. It starts in an empty folder.
set -eu
cp -r "$(dirname "$0")/../example" .

"$PROGRAM" example/blank.fods example/returned/*.fods --out collected > summary
diff - summary <<'END'
The blank's sheet "Supplies" asks about 5 items: On hand, To order, Notes
Adams: 10 of 10 collected, 0 questions
Lincoln: 6 of 10 collected, 4 questions
Roosevelt: 4 of 10 collected, 2 questions
END

table=collected/combined.csv
grep -qF 'Adams,Supplies,Copy paper,On hand,35,,collected,example/returned/Adams.fods,Supplies,D5' $table
grep -qF 'Lincoln,Supplies,Glue sticks,On hand,,,blank,example/returned/Lincoln.fods,Our count,D2' $table
grep -qF 'Lincoln,Supplies,Tissues,On hand,,9,uncertain match,example/returned/Lincoln.fods,Our count,G2' $table
grep -qF '"All paper" (A7)' collected/questions/Adams.txt
grep -qF '"On hand (office)" (C1) or "On hand (annex)" (D1)' collected/questions/Roosevelt.txt

# The totals in README.md.
grep -qF 'Supplies,Pencils,On hand,42,2' collected/totals.csv
"$PROGRAM" example/blank.fods example/returned/*.fods --out added --totals | sed -n 5,6p > totals
diff - totals <<'END'
Supplies, Pencils, On hand: 42 from 2 schools
Supplies, Pencils, To order: 21 from 3 schools
END

# The replies in README.md.
sed -e '/Kleenex/s/,\r$/,yes/' -e '/Easels/s/,\r$/,no/' -e '/,D2,/s/,\r$/,0/' -e '/,case,/s/,\r$/,yes/' \
  collected/replies.csv > typed.csv
"$PROGRAM" example/blank.fods example/returned/*.fods --out again --replies typed.csv > summary
diff - summary <<'END'
The blank's sheet "Supplies" asks about 5 items: On hand, To order, Notes
Adams: 10 of 10 collected, 0 questions
Lincoln: 9 of 10 collected, 1 question
Roosevelt: 5 of 10 collected, 1 question
Replies: 4 used, 0 out of date
END
grep -qF 'Lincoln,Supplies,Glue sticks,On hand,0,,replied,typed.csv,,H4' again/combined.csv

# A file that isn't a spreadsheet gives exit code 1, and a question for its school.
echo 'Item,Count' > Oak.csv
code=0
"$PROGRAM" example/blank.fods Oak.csv --out second > summary 2> errors || code=$?
test $code = 1
grep -qF "isn't well-formed XML" errors second/questions/Oak.txt
