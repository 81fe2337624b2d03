// Odd corners of Go that random_programs.py doesn't write. Every function named w… is expanded.
package main

import (
	"fmt"
	"iter"
	"math"
	"slices"
)

var count int

func next() int { count++; fmt.Print("next ", count, "; "); return count }

type failure struct{}

func (*failure) Error() string { return "failure" }

type level int

func (l level) String() string { return fmt.Sprint("level ", int(l)) }

// Package-level variables are still set in the same order.
var late, early = wSum(first, 1), next()
var first = next()

func wSum(a, b int) int               { return a + b }
func wNil() *failure                  { return nil }
func wAsError(f *failure) error       { return f }
func wLevel(l level) any              { return l }
func wNegate(x float64) float64       { return -x }
func wMask(n uint) uint64             { return 1<<n - 1 }
func wWrap(a, b int8) int8            { return a + b }
func wNarrow(x float64) float32       { return float32(x) }
func wLater(n int) func() int         { return func() int { n++; return n } }
func wAddress(n int) *int             { return &n }
func wSpoil(a [2]int) int             { a[0] = 9; return a[0] }
func wLength(a [2]int) int            { return len(a) }
func wFollow(p *[2]int) [2]int        { return *p }
func wSame(s []int) bool              { return &s[0] == &s[:1][0] }
func wSwap(a, b int) (int, int)       { return b, a }
func wIgnore(int)                     {}
func wTwice(f func() int) int         { return f() + f() }
func wClear(ns ...int)                { clear(ns) }
func wBoth[T any](a, b T) []T         { return []T{b, a} }
func wPointer[T any](v T) *T          { return &v }
func wFailing() (int, *failure)       { return 1, nil }
func wWiden() (any, error)            { return wFailing() }
func wDie(message string) int         { panic(message) }
func wChannel(n int) chan int         { c := make(chan int, 1); c <- n; return c }
func wSend(c chan int, n int)         { c <- n }
func wFirst(m map[int]int, k int) int { return m[k] }

func wCountDown(n int) int {
again:
	if n > 3 {
		n--
		goto again
	}
	return n
}

func wKind(v any) string {
	switch v := v.(type) {
	case int:
		return fmt.Sprint("int ", v)
	case nil:
		return "nil"
	}
	return fmt.Sprintf("%T", v)
}

func wGrade(n int) string {
	switch {
	case n > 2:
		if n > 5 {
			break
		}
		return "middle"
	case n > 1:
		fallthrough
	case n > 0:
		return "low"
	}
	return "other"
}

func wPoll(c chan int) (int, bool) {
	select {
	case n := <-c:
		return n, true
	default:
		return 0, false
	}
}

func wFind(all iter.Seq[int], wanted int) bool {
	for n := range all {
		if n == wanted {
			return true
		}
	}
	return false
}

func panics(f func()) (message any) {
	defer func() { message = recover() }()
	f()
	return nil
}

func deferred() (n int) {
	defer func() { n *= 2 }()
	defer fmt.Println(wSum(count, count))
	return wCountDown(next())
}

func main() {
	fmt.Println(late, early, first, deferred())
	fmt.Println(wAsError(nil) == nil, error(wNil()) == nil, wLevel(2), math.Signbit(wNegate(0)))
	fmt.Println(wMask(64), wMask(3), wWrap(100, 100), wNarrow(1.00000005960464478))

	n, array, list := 1, [2]int{1, 2}, []int{1, 2}
	counter, pointer := wLater(n), wAddress(n)
	*pointer++
	fmt.Println(counter(), counter(), n, wSpoil(array), array, wSame([]int{1}), wTwice(next))
	n, count = wSwap(n, count)
	wClear(list[0], list[1])
	fmt.Println(n, count, list, wBoth(next(), next()), *wPointer(2.5), wLength([2]int{next()}))
	wClear(list...)
	value, err := wWiden()
	fmt.Println(list, value, err == nil)

	var missing *[2]int
	fmt.Println(panics(func() { wIgnore(list[5]) }), panics(func() { n = wDie("no") + next() }))
	fmt.Println(panics(func() { fmt.Println(wLength(*missing)) }))
	fmt.Println(panics(func() { fmt.Println(len(wFollow(missing))) }))
	fmt.Println(panics(func() {
		for i := range wFollow(missing) {
			fmt.Println(i)
		}
	}))

	var later []func() int
outer:
	for i := range wCountDown(9) {
		later = append(later, wLater(i))
		for range wSum(i, 1) {
			if wFind(slices.Values([]int{1}), i) {
				continue outer
			}
		}
		fmt.Println(wGrade(i), wGrade(i*3), wKind(i), wKind(nil), wKind(level(i)))
	}
	fmt.Println(later[0](), later[2]())

	c := wChannel(4)
	if got, ok := wPoll(c); !ok {
		return
	} else if _, ok := wPoll(c); !ok {
		fmt.Println(got)
	}
	select {
	case c <- wFirst(map[int]int{count: 7}, count):
	case <-wChannel(next()):
		wSend(c, 7)
	}
	if <-c == 7 {
		goto end
	}
	fmt.Println(wCountDown(next()))
end:
	fmt.Println(wCountDown(next()))
}
