#!/bin/sh
# Runs a manuscript far longer than a thesis, and some that are built to make a reader crawl.
set -eu

printf 'element,monoisotopic,average\nC,12,12.011\nH,1.007825,1.008\n' > table

paper() {
  awk -v mass="$1" 'BEGIN {
    for (n = 1; n <= 20000; n++) {
      printf "Compound %d = C10H16; m/z 136.1249 [M]+ (calcd for C10H16, %s). ", n, mass
      print "Anal. Calcd for C10H16: C, 88.16; H, 11.84. Found: C, 88.01; H, 11.90.\n"
    }
  }'
}

paper 163.1247 > draft
paper 136.1247 > expected
"$PROGRAM" draft -m table > report
cmp draft expected
test "$(tail -n 1 report)" = '40,000 entries, 20,000 corrections, 0 flags'

paper 136.125 > expected
"$PROGRAM" draft -m table --decimals 3 > report
cmp draft expected

for piece in '(' '(C)' 'C(' '[M+' '[M+H]+ ' 'found ' 'calcd ' 'C, 1.5 ' 'compound 1 (' '*' '1.' \
  '(1)' 'a) (1) ' 'B2 (1) ' '_' 'calcd (found) ' 'calcd/found C, 1.5/1.5 ' 'Anal. found ' \
  '[M+H]+ (' '[M+H]+ [M+H]+ (calcd ' '[M+H]+ [M+H]+ calcd ' '303 (100, ' '[Calcd ' '[M+FA' \
  '[M+(HAc' 'C(H2O)' 'CH4 (' 'carbohydrate' 'a. hydrate ' '|calcd|found|\n|-|-|\n' \
  'calcd 1.5 (' 'calcd 1.5, error ' '1.5% C2 ' '303. ' '1O' '3.O' 'x. 303.1 '; do
  awk -v piece="$piece" 'BEGIN { for (n = 0; n < 50000; n++) printf "%s", piece }' > odd
  code=0
  timeout 30 "$PROGRAM" odd -m table --check > report || code=$?
  [ "$code" = 1 ] || { echo "'$piece' repeated: exit code $code"; exit 1; }
done

# A formula that only turns out to be unreadable at its end mustn't be read again from each part.
awk 'BEGIN { for (n = 0; n < 50000; n++) printf "H2O·"; print "O2x" }' > odd
code=0
timeout 30 "$PROGRAM" odd -m table --check > report || code=$?
[ "$code" = 1 ] || { echo "a long run of solvates: exit code $code"; exit 1; }

# Nor may a clause with no words in it be read again from each of its parts.
for piece in '1.5 ' '(C2)' 'Δ ' 'error of ' ', [M]+ ' '<sup>' '^1' '[^' 'C, 1.5 ' '<!-- '; do
  awk -v piece="$piece" 'BEGIN {
    printf "[M]+ calcd 1.5 "
    for (n = 0; n < 50000; n++) printf "%s", piece
  }' > odd
  code=0
  timeout 30 "$PROGRAM" odd -m table --check > report || code=$?
  [ "$code" = 1 ] || { echo "'$piece' repeated after a value: exit code $code"; exit 1; }
done

rows() {
  awk -v mass="$1" -v error="$2" 'BEGIN {
    print "Compound 1 = C10H16\n\n| No. | Formula | Ion | Calcd | Found | ppm | MS/MS |\n|-|-|-|-|-|-|-|"
    for (n = 0; n < 20000; n++) {
      printf "| 1 | C10H16 | [M]+ | %s | 136.1249 | %s | 121.1012 [M-CH3]+, 93.0699 |\n", mass, error
    }
  }'
}

rows 163.1247 9.9 > draft
rows 136.1247 1.5 > expected
"$PROGRAM" draft -m table > report
cmp draft expected
test "$(tail -n 1 report)" = '40,000 entries, 40,000 corrections, 0 flags'

rows 136.125 -0.7 > expected
"$PROGRAM" draft -m table --decimals 3 > report
cmp draft expected

# However many rows are under a second header, they're one entry.
{ rows 136.1247 1.5; rows 163.1247 9.9 | sed '1,2d; 4d'; } > draft
cp draft expected
code=0
"$PROGRAM" draft -m table > report || code=$?
cmp draft expected
test "$code $(tail -n 1 report)" = '1 40,001 entries, 0 corrections, 1 flag'

# Each piece is repeated in a heading, and in each cell of a row.
for piece in '|' '|x' '|C calcd' '*' ' ' '9' '<!--' '<!-- -->' '-->' '[M+H]+ ' 'C2 ' 'x (1) ' '1H ' \
  '|\n|-|-' '(C)' 'm/z ' '^1' '[^'; do
  awk -v piece="$piece" 'function cell(start) {
    printf "|%s", start
    for (n = 0; n < 50000; n++) printf "%s", piece
  }
  BEGIN {
    printf "|No.|Ion|Found|Note"; cell("Calcd "); print "|\n|-|-|-|-|-|"
    cell("x"); printf "|[M]+"; cell("x"); cell(""); cell(""); print "|"
  }' > odd
  code=0
  timeout 30 "$PROGRAM" odd -m table --check > report || code=$?
  [ "$code" = 1 ] || { echo "'$piece' repeated in a table: exit code $code"; exit 1; }
done
