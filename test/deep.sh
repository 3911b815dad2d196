#!/bin/sh
# Gives a shelf ever deeper divisions, like those that a series left before full ranges were split.
# After every run, each score that has been shelved has to open by its whole path, as it would for
# staff.
set -eu

title='The Well-Tempered Clavier edited and fingered by Carl Czerny with notes on performance practice No.'
key='the well tempered clavier edited and fingered by carl czerny with notes on performance practice no'

mkdir scores shelf
echo 'file,title,composer,instruments,period,difficulty' > catalog.csv
code=0
shelved=0
divisions=''
folder=''
from=a
while [ "$code" = 0 ]; do
  number=$((shelved + 1))
  [ "$number" -le 60 ] || { echo "the branch was never too deep"; exit 1; }
  echo "$number" > "scores/$number.pdf"
  echo "$number.pdf,$title $number,Bach,Piano,Baroque,5" >> catalog.csv

  # The deepest folder is divided just before the new score.
  cut=$(printf '%s %012d' "$key" "$number")
  division=$(printf '{"attribute":"title","scheme":{"ranges":["%s","%s","{"]}}' "$from" "$cut")
  divisions="${divisions:+$divisions,}\"$folder\":$division"
  folder="${folder:+$folder/}Titles T${key#t} $number to Z"
  from=$cut
  echo "{\"divisions\":{$divisions}}" > shelf/.shelves.json

  "$PROGRAM" catalog.csv scores shelf -n 2 --apply > out 2> err || code=$?
  if [ "$code" = 0 ]; then shelved=$number; fi

  opened=$(find "$PWD/shelf" -type l -exec cat {} + 2> /dev/null | wc -l)
  [ "$opened" -eq "$shelved" ] || { echo "only $opened of $shelved scores open"; exit 1; }
done

# The run that couldn't keep to that was refused, and its advice works.
[ "$code" = 1 ]
grep -q 'Build a shelf in a new folder' err
"$PROGRAM" catalog.csv scores new-shelf -n 2 --apply > out
[ "$(find "$PWD/new-shelf" -type l -exec cat {} + | wc -l)" -eq "$number" ]
