list letter
air: a
bat: b
cap: c
drum: d
each: e
fine: f
gust: g
harp: h
sit: i
jury: j
crunch: k
look: l
made: m
near: n
odd: o
pit: p
quench: q
red: r
sun: s
trap: t
urge: u
vest: v
whale: w
plex: x
yank: y
zip: z

list number
one: 1
two: 2
three: 3
four: 4
five: 5
six: 6
seven: 7
eight: 8
nine: 9
ten: 10
eleven: 11
twelve: 12
fifteen: 15
twenty: 20
fifty: 50

list direction
up
down
left
right

list symbol
comma: ,
dot: .
colon: :
slash: /
dash: -
star: *
quote: "
bang: !
pipe: |
hash: #
equals: =

list modifier
control: ctrl
shift
option: alt
super

list site
mail: mail.example.com
calendar: calendar.example.com
issues: tracker.example.com
docs: docs.example.com

list branch
main
develop
release

context Everywhere
{letter}: type {letter}
{symbol}: type {symbol}
ship {letter}: shift-{letter}
{modifier} {letter}: {modifier}-{letter}
numb {number}: type {number}
go {direction} [{number}]: press {direction} {number}
go word (left | right): ctrl-arrow
select {direction} [{number}]: shift-{direction} {number}
select all: ctrl-a
select line: home shift-end
clear line: home shift-end backspace
copy that: ctrl-c
cut that: ctrl-x
paste that: ctrl-v
undo that | scratch that: ctrl-z
redo that: ctrl-shift-z
slap: end enter
escape: escape
page (up | down): page key
scroll {direction}: wheel {direction}
touch: left click
save: ctrl-s
find it: ctrl-f
snap {direction}: tile the window {direction}
window close: alt-f4
focus (editor | browser | terminal): switch application
go to sleep: stop listening

context Editor, in Everywhere, as app
save all: ctrl-k s
file hunt: ctrl-p
tab close: ctrl-w
tab {number}: alt-{number}
tab (next | last): ctrl-tab
go line {number}: ctrl-g {number} enter
select line {number} [to {number}]: select lines {number}–{number 2}
comment that: ctrl-/
format that: shift-alt-f
rename that: f2
definition show: f12
split {direction}: split the editor {direction}
fold that: ctrl-shift-[
find it: ctrl-shift-f
bar switch: ctrl-b
please: ctrl-shift-p

context Python, in Editor, as language
state def: type "def "
state class: type "class "
state if: type "if :" left
state for: type "for in :"
state import: type "import "
self dot: type "self."
self: type "self"
dock string: type """"""
run tests: pytest
pip: type "pip "

context Rust, in Editor, as language
state funk: type "fn "
state if: type "if {}" left
state for: type "for in {}"
state match: type "match {}"
state four: type "[u8; 4]"
borrow mute: type "&mut "
unwrap that: type ".unwrap()"
run tests: cargo test

context Debugging, in Editor
step over: f10
step into: f11
step out: shift-f11
break point: f9
continue: f5
go down: select the frame below
debug stop: shift-f5

context Browser, in Everywhere, as app
tab close: ctrl-w
tab {number}: ctrl-{number}
tab (next | last): ctrl-tab
tab reopen: ctrl-shift-t
go back: alt-left
go forward: alt-right
open {site}: visit {site}
reload it: f5
address bar: ctrl-l
link {letter} [{letter}]: follow the link {letter}{letter 2}
zoom (in | out): ctrl-plus or ctrl-minus

context Mail, in Browser, as site
compose: c
reply [all]: r or a
archive that: e
select all: * a
go write: open the drafts
send it: ctrl-enter

context Terminal, in Everywhere, as app
lisa: ls enter
katie up: cd .. enter
clear screen: ctrl-l
cancel that: ctrl-c
copy that: ctrl-shift-c
paste that: ctrl-shift-v
run last: up enter

context Git, in Terminal
git status: git status enter
git add all: git add -A enter
git commit: git commit enter
git push: git push enter
git pull: git pull enter
git check out {branch}: git checkout {branch} enter
git checkout main: git switch main && git pull
git stash: git stash enter
git stash pop: git stash pop enter
pop: popd enter

context Meeting, in Everywhere
mute me: toggle the microphone
camera (on | off): toggle the camera
share screen: start sharing
leave meeting: hang up
send it: post to the chat
