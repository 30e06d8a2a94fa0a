// The demo plays a campaign server, and a fleet for it to update. The update is sound on three
// hardware variants, and causes faults on a rare fourth. With -kills, it also leaves some cars dead.
// With -ignores, some owners consent but never start the install.
package main

import (
	"flag"
	"fmt"
	"io"
	"log"
	"math/rand/v2"
	"os"
	"slices"
	"time"

	"waveplan"
)

const day = 24 * time.Hour

type variant struct {
	name     string
	perMille int     // Its share of the fleet.
	harm     float64 // The daily chance of a fault that the update adds.
}

var variants = []variant{{"sedan", 550, 0}, {"estate", 300, 0}, {"van", 140, 0}, {"van-tow-hitch", 10, 0.15}}
var segments = []string{"city", "city", "city", "city", "rural", "rural", "desert", "arctic"}

// planFor opens with 20 cars and then a tenth of the variant, and needs most of each to stay healthy.
func planFor(cars int) waveplan.Plan {
	second := max(cars/10, 40)
	return waveplan.Plan{
		Waves:          []waveplan.Wave{{Cap: 20, HealthyNeeded: 15}, {Cap: second, HealthyNeeded: second * 3 / 4}},
		Observation:    3 * day,
		MaxSilence:     2 * day,
		Reserve:        day,
		Faults:         waveplan.Allowance{Percent: 300, Spare: 4},
		FailedInstalls: waveplan.Allowance{Percent: 2, Spare: 2},
		Missing:        &waveplan.MissingAllowance{Percent: 150, Spare: 4, UsualShare: 5},
		OfferLife:      3 * day,
	}
}

type car struct {
	vin                 string
	variant             variant
	offer               int // The one that it holds, or 0.
	isUpdated, isSilent bool
	isIgnored           bool // Its owner never starts an install.
}

type server struct {
	campaign *waveplan.Campaign
	fleet    []car
	kills    float64 // The chance that a car is never heard again once it has installed.
	random   *rand.Rand
	out      io.Writer
}

func check(err error) {
	if err != nil {
		log.Fatal(err)
	}
}

func must[T any](value T, err error) T {
	check(err)
	return value
}

func (s *server) chance(p float64) bool { return s.random.Float64() < p }

// flaggedChance is chance for trouble that a flag turns on. While that's off it draws no number, so
// a seed plays out just as it would in a demo with no such flag. The tests rely on their seeds.
func (s *server) flaggedChance(p float64) bool { return p > 0 && s.chance(p) }

// ignoreOffers makes this share of owners never start an install.
func (s *server) ignoreOffers(share float64) {
	for i := range s.fleet {
		s.fleet[i].isIgnored = s.flaggedChance(share)
	}
}

func newServer(cars int, seed uint64, out io.Writer) *server {
	s := &server{campaign: must(waveplan.New()), random: rand.New(rand.NewPCG(seed, 0)), out: out}
	for _, v := range variants {
		count := cars * v.perMille / 1000
		check(s.campaign.AddVariant(v.name, planFor(count)))
		for range count {
			vin := fmt.Sprintf("VIN%014d", len(s.fleet))
			check(s.campaign.Enroll(vin, v.name, segments[s.random.IntN(len(segments))]))
			check(s.campaign.SetConsent(vin, s.chance(0.9)))
			s.fleet = append(s.fleet, car{vin: vin, variant: v})
		}
	}
	s.random.Shuffle(len(s.fleet), func(i, j int) { s.fleet[i], s.fleet[j] = s.fleet[j], s.fleet[i] })
	return s
}

// connect is one car's daily visit. It reports its health, and then installs or asks for an offer.
func (s *server) connect(c *car, now time.Time) {
	report := waveplan.HealthReport{TakenAt: now, RunsUpdate: c.isUpdated, Health: waveplan.Healthy}
	if s.chance(0.003) || c.isUpdated && s.chance(c.variant.harm) {
		report.Health = waveplan.Fault
	}
	s.announce(must(s.campaign.ReportHealth(c.vin, report, now)), now)
	if c.isUpdated {
		return
	}

	decision := must(s.campaign.CheckIn(c.vin, now))
	switch {
	case c.isIgnored:
		// The planner takes its place back, with no word from the server.
	case decision.Reason == waveplan.OfferLapsed:
		// It stayed away for too long. Its report has freed the place, so there's nothing to drop.
		c.offer = 0
	case decision.Kind == waveplan.Offer && decision.Offer != c.offer:
		// This offer is new to it, even if it held one that has lapsed. It installs on its next visit.
		c.offer = decision.Offer
	case c.offer == 0:
		// It's deferred, and has no offer to give up.
	case decision.Kind == waveplan.Offer:
		// The offer that it got on an earlier visit still stands.
		outcome := waveplan.Installed
		if s.chance(0.003) {
			outcome = waveplan.Failed
		}
		s.announce(must(s.campaign.ReportInstall(c.vin, c.offer, outcome, now)), now)
		c.offer, c.isUpdated = 0, outcome == waveplan.Installed
		c.isSilent = c.isUpdated && s.flaggedChance(s.kills)
	default:
		// The offer no longer stands, so the car gives it up.
		s.announce(must(s.campaign.ReportInstall(c.vin, c.offer, waveplan.Dropped, now)), now)
		c.offer = 0
	}
}

func (s *server) announce(decision waveplan.Decision, now time.Time) {
	date := now.Format("Jan 02")
	switch {
	case decision.Kind == waveplan.Halt:
		fmt.Fprintf(s.out, "%s  halt   %s: %s\n", date, decision.Variant, decision.Reason)
		if decision.Reason == waveplan.MissingCars {
			s.nameMissingCars(decision.Variant, now)
		}
	case decision.Kind == waveplan.Widen && must(s.campaign.Status(decision.Variant, now)).IsReleased:
		fmt.Fprintf(s.out, "%s  widen  %s to every car\n", date, decision.Variant)
	case decision.Kind == waveplan.Widen:
		fmt.Fprintf(s.out, "%s  widen  %s to wave %d\n", date, decision.Variant, decision.Wave)
	}
}

// nameMissingCars prints the first few whose owners somebody should phone.
func (s *server) nameMissingCars(variant string, now time.Time) {
	missing := slices.DeleteFunc(must(s.campaign.MissingCars(variant, now)), func(entry waveplan.Entry) bool {
		return entry.Offer == 0
	})
	fmt.Fprintf(s.out, "        %d missing cars have had an offer, such as\n", len(missing))
	for _, entry := range missing[:min(3, len(missing))] {
		fmt.Fprintf(s.out, "        %s, last heard %s\n", entry.Car, entry.HeardAt.Format("Jan 02"))
	}
}

// run plays three weeks, with a restart of the server after each, and returns how each variant ends.
func (s *server) run() []waveplan.Status {
	defer func() { s.campaign.Close() }()
	now := time.Date(2027, time.March, 1, 12, 0, 0, 0, time.UTC)
	for days := 1; days <= 21; days++ {
		now = now.Add(day)
		for i := range s.fleet {
			c := &s.fleet[i]
			c.isSilent = c.isSilent || s.chance(0.002)
			if !c.isSilent && s.chance(0.9) {
				s.connect(c, now)
			}
		}
		for _, decision := range must(s.campaign.Review(now)) {
			s.announce(decision, now)
		}
		if days%7 == 0 {
			snapshot := must(s.campaign.Save())
			s.campaign.Close()
			s.campaign = must(waveplan.Load(snapshot))
		}
	}

	var statuses []waveplan.Status
	for _, v := range variants {
		statuses = append(statuses, must(s.campaign.Status(v.name, now)))
	}
	return statuses
}

func main() {
	cars := flag.Int("cars", 20_000, "the size of the fleet")
	seed := flag.Uint64("seed", 1, "decides what happens to each car")
	kills := flag.Float64("kills", 0, "the chance that the update kills a car, such as 0.1")
	ignores := flag.Float64("ignores", 0, "the share of owners who never start the install, such as 0.25")
	flag.Parse()

	s := newServer(*cars, *seed, os.Stdout)
	s.kills = *kills
	s.ignoreOffers(*ignores)
	statuses := s.run()
	const row = "%-14v %8v %8v %7v %7v %7v %10v %8v  %v\n"
	fmt.Printf("\n"+row, "variant", "waiting", "offered", "failed", "faulty", "silent", "observing", "healthy", "state")
	for i, status := range statuses {
		state := fmt.Sprint("wave ", status.Wave)
		if status.IsReleased {
			state = "released"
		}
		if status.Halt != 0 {
			state += ", halted"
		}
		n := status.Cars
		fmt.Printf(row, variants[i].name, n.Waiting, n.Offered, n.Failed, n.Faulty, n.Silent, n.Observing, n.Healthy, state)
	}
}
