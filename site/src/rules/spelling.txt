# How English letters tend to sound. The first rule that fits is used.
#
# A rule is `before[letters]after sounds`. Around the brackets, _ is the edge of the word, V is any
# vowel, C is any consonant, and % is an ending that makes the vowel before it long, as in "take",
# "takes" and "taking". A rule with no sounds is for silent letters.

# Common words that follow no rule.
_[one]_ w u n
_[once]_ w u n s
_[two]_ t oo
_[to]_ t oo
_[do]_ d oo
_[undo]_ u n d oo
_[redo]_ r ee d oo
_[who]_ h oo
_[you]_ y oo
_[through]_ th r oo
_[are]_ ar
_[were]_ w er
_[where]_ w air
_[there]_ th air
_[their]_ th air
_[the]_ th u
_[of]_ u v
_[a]_ u
_[i]_ eye
_[eye] eye
_[aye]_ eye
_[buy] b eye
_[key] k ee
_[give] g i v
_[have]_ h a v
_[some] s u m
_[come] k u m
_[none]_ n u n
_[done]_ d u n
_[won]_ w u n
_[son]_ s u n
[move] m oo v
_[break] b r ay k
_[great] g r ay t
_[head] h e d
_[thread] th r e d
_[seven] s e v u n
_[eleven] i l e v u n
_[nine] n eye n
_[open] oh p u n
_[put] p uu t
_[push] p uu sh
_[pull] p uu l
_[full] f uu l
_[hour] ow er
_[our]_ ow er
_[pear] p air
_[wear] w air
_[now]_ n ow
_[how]_ h ow
_[own] oh n
_[get] g e t
_[git] g i t
_[cache] k a sh
_[queue] k y oo
_[route] r oo t
_[group] g r oo p
_[what]_ w o t
_[comma]_ k o m u

# Vowels.
[air] air
[are]_ air
[ai] ay
[ay] ay
[au] o
[aw] o
[alk] o k
[all] o l
[alf] a f
[arr] a r
[ar]V a r
w[ar] or
[ar] ar
[aste] ay s t
[ange] ay n j
[a]C% ay
[a]Cle_ ay
[a]_ u
_[a]CV u
[a] a
[eigh] ay
[eer] ee er
[ear]C er
[ear] ee er
[ere]_ ee er
[ee] ee
[ea] ee
[ei] ee
[ey]_ ee
[ew] oo
[err] e r
[er] er
_C[e]_ ee
_CC[e]_ ee
_[e]_ ee
t[ed]_ i d
d[ed]_ i d
s[es]_ i z
c[es]_ i z
g[es]_ i z
x[es]_ i z
h[es]_ i z
[e]_
VC[e]s_
VC[e]d_
VCC[e]s_
VCC[e]d_
_r[e]CV ee
_d[e]CV ee
[e]Ce_ ee
[e] e
[igh] eye
[ign]_ eye n
[ind]_ eye n d
[ild]_ eye l d
_C[ie] eye
[ie] ee
[ire] eye er
[ir] er
[i]C% eye
_C[i]_ eye
[i] i
[oar] or
[oor] or
[our] or
[ore]_ or
w[or]C er
VC[or]_ er
VCC[or]_ er
[or] or
[oa] oh
[oe] oh
[oi] oy
[oy] oy
[ook] uu k
[ood] uu d
[oo] oo
[ould] uu d
[ough]t o
[ou] ow
[ow]_ oh
[ow]s_ oh
[ow] ow
[ol]d oh l
[oll] oh l
[o]st_ oh
[o]C% oh
[o]_ oh
[o] o
[ur] er
[ue] oo
[ui]l i
[ui] oo
[u]C% oo
[u] u
_C[ye] eye
[y]V y
_C[y]_ eye
_CC[y]_ eye
[y]_ ee
[y]C% eye
[y] i

# Consonants.
m[b]_
[ch]r k
s[ch] k
[ch] ch
[ck] k
s[c]e
s[c]i
[c]e s
[c]i s
[c]y s
[c] k
[dg] j
_[gh] g
[gh]
_[gn] n
_[gu]V g
[g]e j
[g]y j
_[kn] n
C[le]_ u l
C[les]_ u l z
m[n]_
[ng] ng
[n]k ng
[n]c_ ng
[ph] f
[qu] k w
[q] k
[sh] sh
[sion] sh u n
[ss] s
p[s]_ s
t[s]_ s
k[s]_ s
f[s]_ s
pe[s]_ s
te[s]_ s
ke[s]_ s
u[s]_ s
[s]_ z
[tch] ch
[tion] sh u n
[th] th
_[wh]o h
[wh] w
_[wr] r
V[h]_
[x] k s
