// Times a shift change at a large site, against a built server. It empties the database in
// DATABASE_URL, so give it one of its own:
//
//	go build -o tmp/large_site bench/large_site.go
//	DATA=tmp/bench kit/bin/with-database tmp/large_site tmp/main
//
// Given several builds, it runs them in turns, and prints each one's medians. A build can have
// settings, as in "STET_CORES=1 tmp/main". It only runs on Linux, and needs psql.
package main

import (
	"bufio"
	"bytes"
	"cmp"
	"crypto/sha256"
	"encoding/json"
	"flag"
	"fmt"
	"io"
	"math/rand"
	"net"
	"os"
	"os/exec"
	"slices"
	"strconv"
	"strings"
	"sync"
	"syscall"
	"time"
)

const zones, schedules, password = 50, 20, "the chief's password"

var (
	badges    = flag.Int("badges", 20_000, "how many badges there are")
	tablets   = flag.Int("tablets", 200, "how many tablets there are")
	scans     = flag.Int("scans", 100_000, "how many scans to send")
	burst     = flag.Int("burst", 500, "how many scans are sent at once")
	every     = flag.Int("every", 500, "how many scans there are for each change")
	runs      = flag.Int("runs", 1, "how many times to run each build")
	port      = flag.String("port", "18080", "the server's port")
	idle      = flag.Duration("idle", time.Second, "how long the server is up before the first scan")
	reconnect = flag.Bool("reconnect", false, "open a connection for each scan")
	setUpWith = flag.String("set-up-with", "", "another build, to write the database with")
	inTurns   = flag.Bool("in-turns", false, "make changes between bursts, and print a digest of the answers")
	visits    = flag.Int("visits", 0, "give each grant dates, and repeat it for this many visits")
	rng       = rand.New(rand.NewSource(1))
)

func must[T any](value T, err error) T {
	if err != nil {
		panic(err)
	}
	return value
}

type client struct {
	conn   net.Conn
	reader *bufio.Reader
}

func connect() *client {
	conn := must(net.Dial("tcp", "127.0.0.1:"+*port))
	conn.SetDeadline(time.Now().Add(10 * time.Minute))
	return &client{conn, bufio.NewReaderSize(conn, 1024)}
}

func request(method, path, token, body string) []byte {
	head := fmt.Sprintf("%s %s HTTP/1.1\r\nhost: 127.0.0.1\r\n", method, path)
	if token != "" {
		head += "authorization: Bearer " + token + "\r\n"
	}
	if body != "" {
		head += fmt.Sprintf("content-type: application/json\r\ncontent-length: %d\r\n", len(body))
	}
	return []byte(head + "\r\n" + body)
}

// Returns the reply's body, and panics unless it's a success.
func (c *client) send(request []byte) []byte {
	must(c.conn.Write(request))
	isSuccess, size := must(c.reader.ReadSlice('\n'))[9] == '2', 0
	for line := must(c.reader.ReadSlice('\n')); len(line) > 2; line = must(c.reader.ReadSlice('\n')) {
		if prefix := []byte("content-length:"); bytes.HasPrefix(line, prefix) {
			size = must(strconv.Atoi(string(bytes.TrimSpace(line[len(prefix):]))))
		}
	}
	body := make([]byte, size)
	must(io.ReadFull(c.reader, body))
	if !isSuccess {
		panic(fmt.Sprintf("%s\n%s", request, body))
	}
	return body
}

func field(body []byte, name string) string {
	var fields map[string]json.RawMessage
	must(0, json.Unmarshal(body, &fields))
	return strings.Trim(string(fields[name]), `"`)
}

func psql(statements string) {
	command := exec.Command("psql", "-q", "-v", "ON_ERROR_STOP=1", os.Getenv("DATABASE_URL"))
	command.Stdin, command.Stderr = strings.NewReader("set client_min_messages = error;"+statements), os.Stderr
	must(0, command.Run())
}

func start(program string) *exec.Cmd {
	server := exec.Command("env", strings.Fields(program)...)
	server.Env = append(os.Environ(), "PORT="+*port, "ADMIN_NAME=chief", "ADMIN_PASSWORD="+password)
	server.Stderr = must(os.Create(os.TempDir() + "/large_site.log"))
	server.SysProcAttr = &syscall.SysProcAttr{Pdeathsig: syscall.SIGTERM}
	output := must(server.StdoutPipe())
	must(0, server.Start())
	must(bufio.NewReader(output).ReadString('\n')) // "ready"
	return server
}

func stop(server *exec.Cmd) {
	server.Process.Signal(syscall.SIGTERM)
	server.Wait()
}

func badgeID(n int) string { return fmt.Sprintf("B-%06d", n) }

// Windows start and end on the hour, so two runs in one hour get the same answers.
func anyWindows() string {
	var windows []string
	for n := 1 + rng.Intn(5); n > 0; n-- {
		days := []string{"mon", "tue", "wed", "thu", "fri", "sat", "sun"}[rng.Intn(3) : 5+rng.Intn(3)]
		start := rng.Intn(24)
		windows = append(windows, fmt.Sprintf(`{"days":["%s"],"start":"%02d:00","end":"%02d:00"}`,
			strings.Join(days, `","`), start, (start+4+rng.Intn(9))%24))
	}
	return "[" + strings.Join(windows, ",") + "]"
}

// Returns the dates' columns for each of a grant's visits, which last two days and are a week apart.
// By turns, the last is over, current or still to come.
func visitDates(turn int) (dates []string) {
	if *visits == 0 {
		return []string{""}
	}
	for n := *visits - 1; n >= 0; n-- {
		from := time.Now().Truncate(24*time.Hour).AddDate(0, 0, 7*(turn%3-1-n))
		dates = append(dates, "\t"+from.Format(time.RFC3339)+"\t"+from.AddDate(0, 0, 2).Format(time.RFC3339))
	}
	return dates
}

// Fills the database, and returns the zones that each badge is granted.
func addRules() [][]int {
	var shared, registered, grants, revocations strings.Builder
	for n := 0; n < zones; n++ {
		place := []string{"Europe/Berlin", "Europe/London", "America/New_York"}[n%3]
		fmt.Fprintf(&shared, "insert into zone values ('zone-%d', '%s');\n", n, place)
	}
	for n := 0; n < schedules; n++ {
		fmt.Fprintf(&shared, "insert into schedule values ('shift-%d', '%s');\n", n, anyWindows())
	}
	granted := make([][]int, *badges)
	for n := range granted {
		fmt.Fprintf(&registered, "%s\tHolder %d\n", badgeID(n), n)
		granted[n] = rng.Perm(zones)[:1+rng.Intn(5)]
		for _, zone := range granted[n] {
			schedule := fmt.Sprintf("shift-%d", rng.Intn(schedules))
			if rng.Intn(5) == 0 {
				schedule = `\N`
			}
			for _, dates := range visitDates(n + zone) {
				fmt.Fprintf(&grants, "%s\tzone-%d\t%s%s\n", badgeID(n), zone, schedule, dates)
			}
		}
		if n%50 == 49 {
			fmt.Fprintf(&revocations, "%s\tReported lost\n", badgeID(n))
		}
	}
	columns := "badge, zone, schedule"
	if *visits > 0 {
		columns += ", valid_from, valid_until"
	}
	psql(shared.String() +
		"copy badge from stdin;\n" + registered.String() + "\\.\n" +
		"copy zone_grant (" + columns + ") from stdin;\n" + grants.String() + "\\.\n" +
		"copy revocation (badge, note) from stdin;\n" + revocations.String() + "\\.\n" +
		"vacuum analyze;")
	return granted
}

// A third of the scans are the first for their badge and zone, and the rest repeat one of those.
func planScans(granted [][]int) (paths []string) {
	var earlier []string
	isEarlier := map[string]bool{}
	for len(paths) < *scans {
		var path string
		if draw := rng.Intn(100); draw == 0 {
			path = fmt.Sprintf("/clearance?badge=X-%d&zone=zone-%d", rng.Int31(), rng.Intn(zones))
		} else if draw > 33 && len(earlier) > 0 {
			path = earlier[rng.Intn(len(earlier))]
		} else {
			for tries := 0; tries == 0 || isEarlier[path] && tries < 20; tries++ {
				badge, zone := rng.Intn(*badges), rng.Intn(zones)
				if rng.Intn(10) > 0 {
					zone = granted[badge][rng.Intn(len(granted[badge]))]
				}
				path = fmt.Sprintf("/clearance?badge=%s&zone=zone-%d", badgeID(badge), zone)
			}
			earlier, isEarlier[path] = append(earlier, path), true
		}
		paths = append(paths, path)
	}
	return paths
}

// Returns a function that makes an administrator's next change, out of `total`.
func changer(token string, granted [][]int, total int) func() {
	admin, made, undo := connect(), 0, []string{}
	add := func(path, body string) {
		undo = append(undo, path+"/"+field(admin.send(request("POST", path, token, body)), "id"))
	}
	return func() {
		made++
		if made == total/3 || made == 2*total/3 {
			path := fmt.Sprintf("/schedules/shift-%d", rng.Intn(schedules))
			admin.send(request("PUT", path, token, `{"windows":`+anyWindows()+"}"))
		}
		badge, zone := rng.Intn(*badges), rng.Intn(zones)
		for slices.Contains(granted[badge], zone) && len(granted[badge]) < zones {
			zone = rng.Intn(zones)
		}
		if made%3 == 0 {
			admin.send(request("DELETE", undo[0], token, ""))
			undo = undo[1:]
		} else if made%3 == 1 && len(granted[badge]) < zones {
			granted[badge] = append(granted[badge], zone)
			add("/badges/"+badgeID(badge)+"/grants", fmt.Sprintf(`{"zone":"zone-%d","schedule":"shift-%d"}`, zone, rng.Intn(schedules)))
		} else {
			add("/badges/"+badgeID(badge)+"/revocations", `{"note":"Left the company"}`)
		}
	}
}

func main() {
	flag.Parse()
	if *inTurns && flag.NArg()**runs > 1 {
		panic("-in-turns takes one run of one build, since a run's changes stay in the database")
	}
	if *setUpWith == "" {
		*setUpWith = flag.Arg(0)
	}
	psql("drop schema public cascade; create schema public;")
	server := start(*setUpWith)
	granted := addRules()
	admin := connect()
	token := field(admin.send(request("POST", "/login", "", `{"name":"chief","password":"`+password+`"}`)), "token")
	keys := make([]string, *tablets)
	for n := range keys {
		keys[n] = field(admin.send(request("POST", "/tablets", token, `{"name":"Door","password":"`+password+`"}`)), "key")
	}
	admin.conn.Close()
	stop(server)

	requests := make([][]byte, *scans)
	for n, path := range planScans(granted) {
		requests[n] = request("GET", path, keys[n%*burst%*tablets], "")
	}

	results := make([][][6]float64, flag.NArg())
	for range *runs {
		for n, program := range flag.Args() {
			results[n] = append(results[n], shiftChange(program, requests, token, granted))
		}
	}
	for n, program := range flag.Args() {
		var medians []any
		for column := range results[n][0] {
			slices.SortFunc(results[n], func(a, b [6]float64) int { return cmp.Compare(a[column], b[column]) })
			medians = append(medians, results[n][*runs/2][column])
		}
		fmt.Printf("%.2f s; bursts: first %.1f ms, median %.2f ms, slowest %.1f ms; server: %.2f s of CPU, peak %.1f MB", medians...)
		fmt.Println(":", program)
	}
}

// Starts the server, sends it the scans, and returns the numbers that main prints.
func shiftChange(program string, requests [][]byte, token string, granted [][]int) [6]float64 {
	psql("update st_key set used = null") // as after a quiet night
	server := start(program)
	defer stop(server)
	time.Sleep(*idle)

	answers := make([][]byte, *scans)
	var unanswered, unchanged sync.WaitGroup
	lanes := make([]chan int, *burst)
	for n := range lanes {
		lanes[n] = make(chan int, 1)
		go func(tablet *client, lane chan int) {
			for scan := range lane {
				if *reconnect {
					tablet.conn.(*net.TCPConn).SetLinger(0)
					tablet.conn.Close()
					tablet = connect()
				}
				answers[scan] = tablet.send(requests[scan])
				unanswered.Done()
			}
			tablet.conn.Close()
		}(connect(), lanes[n])
		defer close(lanes[n])
	}
	due, change := make(chan bool, *scans), changer(token, granted, *scans / *every)
	go func() {
		for range due {
			change()
			unchanged.Done()
		}
	}()

	var bursts []time.Duration
	began := time.Now()
	for first := 0; first < *scans; first += *burst {
		end := min(first+*burst, *scans)
		for n := end / *every - first / *every; n > 0; n-- {
			unchanged.Add(1)
			due <- true
		}
		if *inTurns {
			unchanged.Wait()
		}
		burstBegan := time.Now()
		unanswered.Add(end - first)
		for scan := first; scan < end; scan++ {
			lanes[scan-first] <- scan
		}
		unanswered.Wait()
		bursts = append(bursts, time.Since(burstBegan))
	}
	unchanged.Wait()
	took := time.Since(began)

	process := fmt.Sprintf("/proc/%d/", server.Process.Pid)
	_, peak, _ := strings.Cut(string(must(os.ReadFile(process+"status"))), "VmHWM:")
	stat := strings.Fields(string(must(os.ReadFile(process + "stat"))))
	ticks := must(strconv.Atoi(stat[13])) + must(strconv.Atoi(stat[14]))
	first := bursts[0]
	slices.Sort(bursts)
	ms := func(d time.Duration) float64 { return d.Seconds() * 1000 }
	if *inTurns {
		all := bytes.Join(answers, []byte("\n"))
		fmt.Printf("answers: %x, of which %d allow\n", sha256.Sum256(all), bytes.Count(all, []byte(`"allowed":true`)))
	}
	return [6]float64{took.Seconds(), ms(first), ms(bursts[len(bursts)/2]), ms(bursts[len(bursts)-1]),
		float64(ticks) / 100, float64(must(strconv.Atoi(strings.Fields(peak)[0]))) / 1024}
}
