#!/bin/sh
# Builds forms with far too many possible replies to try one by one.
set -eu

ask() {
  printf 'question %s: Is it so?\nanswer: yes or no\n' "$1"
  if [ $# -gt 1 ]; then printf 'when: %s\n' "$2"; fi
}

# Each question is a follow-up to the one before, so every No leads to the end.
{
  echo 'title: Chain'
  ask q1
  for n in $(seq 2 1000); do ask "q$n" "q$((n - 1)) is yes"; done
} > chain
timeout 50 "$PROGRAM" build chain --out out > summary
[ "$(grep -c 'Go to the end of the form' out/form.pdf)" = 999 ]

# Each follow-up needs three answers from long before, so each needs a look-back. One more covers
# all the questions about the partner.
{
  echo 'title: Screening'
  ask partner
  for n in $(seq 50); do ask "a$n"; done
  for n in $(seq 50); do ask "b$n"; done
  for n in $(seq 50); do ask "p$n" 'partner is yes'; done
  for n in $(seq 50); do ask "f$n" "a$n is yes and b$n is yes and p$n is yes"; done
  ask alone 'partner is no'
} > screening
timeout 50 "$PROGRAM" outline screening > outline
[ "$(grep -c 'Look back' outline)" = 51 ]

# Each stage is for those who gave any answer but "Never" to the one before. One more question is for
# those who dropped out at the start.
{
  echo 'title: Stages'
  for n in $(seq 30); do
    printf 'question s%s: How often?\nanswer: one choice\n' "$n"
    for label in Never Yearly Monthly Weekly Daily; do echo "choice $label: $label"; done
    if [ "$n" -gt 1 ]; then echo "when: s$((n - 1)) is not Never"; fi
  done
  ask why 's1 is Never'
} > stages
timeout 50 "$PROGRAM" outline stages > outline
[ "$(grep -c 'Never -> Go to question 31' outline)" = 1 ]
[ "$(grep -c 'Never -> Go to the end of the form' outline)" = 28 ]

# Each amount is only asked for if the one before is over a limit.
{
  printf 'title: Amounts\nquestion n1: How much?\nanswer: number\n'
  for n in $(seq 2 1000); do
    printf 'question n%s: How much?\nanswer: number\nwhen: n%s is more than %s\n' "$n" "$((n - 1))" "$n"
  done
} > amounts
timeout 50 "$PROGRAM" build amounts --out out > summary
[ "$(grep -c 'If your answer is at most [0-9]*, go to the end of the form' out/form.pdf)" = 999 ]

# With every question of those two chains optional, each blank leads to the end too.
for form in chain amounts; do
  awk '{ print } /^answer:/ { print "optional: yes" }' "$form" > optional
  timeout 50 "$PROGRAM" build optional --out out > summary
  [ "$(grep -c 'question blank, go to the end of the form' out/form.pdf)" = 999 ]
done

# One number has 300 limits, and each leads to a question of its own.
{
  printf 'title: Codes\nquestion code: Which code?\nanswer: number\n'
  for n in $(seq 300); do ask "q$n" "code is $n"; done
} > codes
timeout 50 "$PROGRAM" outline codes > outline
[ "$(grep -c 'If your answer is' outline)" = 601 ]

# Each question leaves out one of 50 states, from each of two lists.
{
  echo 'title: State rules'
  for id in home work; do
    printf 'question %s: Which state?\nanswer: one choice\n' "$id"
    for n in $(seq 50); do echo "choice s$n: State $n"; done
  done
  for n in $(seq 100); do ask "q$n" "home is not s$((n % 50 + 1)) and work is not s$((n % 50 + 1))"; done
} > states
timeout 20 "$PROGRAM" outline states > outline
[ "$(grep -c 'Look back: answer this question only if all of these are true:' outline)" = 99 ]
[ "$(grep -c 'you ticked a box other than “State [0-9]*” at question [12]' outline)" = 199 ]
[ "$(grep -c 'State 2 -> Go to question 4' outline)" = 1 ]
timeout 20 "$PROGRAM" build states --out out > summary
