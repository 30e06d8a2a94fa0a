package waveplan

import (
	"errors"
	"fmt"
	"reflect"
	"sync"
	"sync/atomic"
	"testing"
	"time"
)

func smallPlan() Plan {
	return Plan{
		Waves:          []Wave{{Cap: 3, HealthyNeeded: 2}, {Cap: 5, HealthyNeeded: 4}},
		Observation:    48 * time.Hour,
		MaxSilence:     24 * time.Hour,
		Reserve:        12 * time.Hour,
		Faults:         Allowance{Percent: 200, Spare: 1},
		FailedInstalls: Allowance{Percent: 10, Spare: 2},
	}
}

func hour(n int) time.Time {
	return time.Unix(1_800_000_000, 0).UTC().Add(time.Duration(n) * time.Hour)
}

func updated(at int, health Health) HealthReport {
	return HealthReport{TakenAt: hour(at), RunsUpdate: true, Health: health}
}

func check(err error) {
	if err != nil {
		panic(err)
	}
}

func must[T any](value T, err error) T {
	check(err)
	return value
}

func same[T any](t *testing.T, got, want T) {
	t.Helper()
	if !reflect.DeepEqual(got, want) {
		t.Fatalf("got %+v, want %+v", got, want)
	}
}

func refused(t *testing.T, got, want error) {
	t.Helper()
	if !errors.Is(got, want) {
		t.Fatalf("got error %v, want %v", got, want)
	}
}

func errorOf[T any](_ T, err error) error { return err }

// fleet has the variants "a" and "b", with consenting cars "a0", "b0", "a1" and so on.
func fleet(t *testing.T, plan Plan, size int) *Campaign {
	c := must(New())
	t.Cleanup(c.Close)
	for _, variant := range []string{"a", "b"} {
		check(c.AddVariant(variant, plan))
		for i := range size {
			check(c.Enroll(fmt.Sprint(variant, i), variant, "city"))
			check(c.SetConsent(fmt.Sprint(variant, i), true))
		}
	}
	return c
}

func TestOffersAndDeferrals(t *testing.T) {
	c := fleet(t, smallPlan(), 5)
	for _, car := range []string{"a0", "a1", "a2", "a0", "b0"} {
		same(t, must(c.CheckIn(car, hour(0))), Decision{Kind: Offer, Offer: 1})
	}
	same(t, must(c.CheckIn("a3", hour(0))), Decision{Kind: Defer, Reason: WaveFull})
	check(c.SetConsent("b1", false))
	same(t, must(c.CheckIn("b1", hour(0))), Decision{Kind: Defer, Reason: NoConsent})
}

func TestBadInputIsRefusedAndCostsNothing(t *testing.T) {
	c := fleet(t, smallPlan(), 5)
	refused(t, c.AddVariant("c", Plan{}), ErrNoWaves)
	refused(t, c.AddVariant("c", Plan{Waves: []Wave{{Cap: -1, HealthyNeeded: 1}}}), ErrBadWave)
	refused(t, c.AddVariant("a", smallPlan()), ErrVariantExists)
	refused(t, c.Enroll("", "a", "city"), ErrEmptyName)
	refused(t, c.Enroll("c0", "c", "city"), ErrUnknownVariant)
	refused(t, c.Enroll("a0", "b", "city"), ErrCarExists)
	refused(t, errorOf(c.CheckIn("nobody", hour(0))), ErrUnknownCar)
	refused(t, errorOf(c.CheckIn("\xff", hour(0))), ErrBadText)
	refused(t, c.AddVariant("c", Plan{Waves: smallPlan().Waves}), ErrBadDuration)
	refused(t, errorOf(c.ReportInstall("a0", 1, Installed, hour(0))), ErrUnknownOffer)
	refused(t, errorOf(c.ReportInstall("a0", 1, "", hour(0))), ErrBadReport)
	refused(t, errorOf(c.ReportHealth("a0", HealthReport{}, hour(0))), ErrBadReport)
	refused(t, errorOf(c.Review(time.Unix(1<<62, 0))), ErrBadTime)
	same(t, must(c.CheckIn("a0", hour(0))).Kind, Offer)

	c.Close()
	refused(t, errorOf(c.CheckIn("a0", hour(0))), ErrClosed)
}

func TestCarsCheckingInAtOnceFillTheCapExactly(t *testing.T) {
	plan := smallPlan()
	plan.Waves[0].Cap = 100
	c := fleet(t, plan, 1600)

	var offers atomic.Int64
	var group sync.WaitGroup
	for first := range 16 {
		group.Go(func() {
			for i := first; i < 1600; i += 16 {
				if must(c.CheckIn(fmt.Sprint("a", i), hour(0))).Kind == Offer {
					offers.Add(1)
				}
			}
		})
	}
	group.Wait()
	same(t, offers.Load(), 100)
}

func TestAVariantWidensAfterObservation(t *testing.T) {
	c := fleet(t, smallPlan(), 5)
	for _, car := range []string{"b0", "b1"} {
		must(c.ReportInstall(car, must(c.CheckIn(car, hour(0))).Offer, Installed, hour(0)))
		must(c.ReportHealth(car, updated(24, Healthy), hour(24)))
		same(t, must(c.Review(hour(48))), nil)
		must(c.ReportHealth(car, updated(48, Healthy), hour(48)))
	}
	same(t, must(c.Review(hour(73))), nil)
	same(t, must(c.Review(hour(48))), []Decision{{Kind: Widen, Variant: "b", Wave: 1}})
	same(t, must(c.CheckIn("b0", hour(0))).Reason, AlreadyUpdated)

	must(c.ReportInstall("b2", must(c.CheckIn("b2", hour(0))).Offer, Dropped, hour(49)))
	same(t, must(c.CheckIn("b2", hour(0))).Offer, 2)
	must(c.ReportInstall("b2", 2, Failed, hour(49)))
	same(t, must(c.CheckIn("b2", hour(0))).Reason, InstallFailed)
}

func TestAReportFromTheFutureCountsOnce(t *testing.T) {
	plan := smallPlan()
	plan.Waves[0].HealthyNeeded, plan.MaxSilence = 1, 36*time.Hour
	c := fleet(t, plan, 1)

	// The first car speaks once. The second speaks three times, by a clock that's just as fast.
	for _, car := range []string{"a0", "b0"} {
		must(c.ReportInstall(car, must(c.CheckIn(car, hour(0))).Offer, Installed, hour(0)))
	}
	for _, at := range []int{1, 25, 49} {
		must(c.ReportHealth("a0", updated(100_001, Healthy), hour(at)))
		must(c.ReportHealth("b0", updated(100_000+at, Healthy), hour(at)))
	}
	same(t, must(c.Review(hour(49))), []Decision{{Kind: Widen, Variant: "b", Wave: 1}})
}

// Every goroutine makes every call, as if each message had been delivered 8 times.
func TestRepeatsAtOnceHaltResumeAndWidenOnce(t *testing.T) {
	c := fleet(t, smallPlan(), 5)
	cars := []string{"a0", "a1", "a2", "b0", "b1", "b2"}
	for _, car := range cars {
		must(c.CheckIn(car, hour(0)))
	}

	var halts, resumes, widenings atomic.Int64
	var group sync.WaitGroup
	for range 8 {
		group.Go(func() {
			for _, car := range cars {
				must(c.ReportInstall(car, 1, Installed, hour(0)))
			}
			if must(c.ReportHealth("a0", updated(1, Critical), hour(1))).Kind == Halt {
				halts.Add(1)
			}
			for _, car := range cars {
				must(c.ReportHealth(car, updated(24, Healthy), hour(24)))
				must(c.ReportHealth(car, updated(48, Healthy), hour(48)))
			}
			if _, err := c.Resume("a", 1, "Ines", hour(48)); !errors.Is(err, ErrNotHalted) {
				check(err)
				resumes.Add(1)
			}
			must(Load(must(c.Save()))).Close()
			widenings.Add(int64(len(must(c.Review(hour(48))))))
		})
	}
	group.Wait()
	same(t, []int64{halts.Load(), resumes.Load(), widenings.Load()}, []int64{1, 1, 2})
	same(t, must(c.Status("a", hour(48))).Cars, Census{Waiting: 2, Faulty: 1, Healthy: 2})
}

func TestHaltsAndOrders(t *testing.T) {
	c := fleet(t, smallPlan(), 5)
	refused(t, errorOf(c.Resume("a", 1, "Ines", hour(0))), ErrNotHalted)
	refused(t, errorOf(c.Halt("a", "", hour(0))), ErrEmptyName)
	refused(t, errorOf(c.ReportHealth("nobody", updated(0, Fault), hour(0))), ErrUnknownCar)
	same(t, must(c.Halt("a", "Omar", hour(1))), Decision{Kind: Halt, Variant: "a", Halt: 1, Reason: Ordered})
	same(t, must(c.ReportHealth("a0", updated(2, Healthy), hour(2))), Decision{})
	same(t, must(c.ReportHealth("a0", updated(2, Critical), hour(2))),
		Decision{Kind: Halt, Variant: "a", Halt: 2, Reason: CriticalFault})
	same(t, must(c.CheckIn("a1", hour(0))).Reason, Halted)
	same(t, must(c.CheckIn("b1", hour(0))).Kind, Offer)

	refused(t, errorOf(c.Resume("a", 1, "Ines", hour(3))), ErrStaleOrder)
	must(c.Resume("a", 2, "Ines", hour(3)))
	same(t, must(c.CheckIn("a1", hour(0))).Kind, Offer)
	same(t, must(c.Orders()), []Order{
		{Person: "Omar", Variant: "a", GivenAt: hour(1), Action: HaltAction},
		{Person: "Ines", Variant: "a", GivenAt: hour(3), Action: ResumeAction, Halt: 2},
	})
}

func TestFaultsAndFailuresHalt(t *testing.T) {
	c := fleet(t, smallPlan(), 5)
	same(t, must(c.ReportHealth("a0", updated(1, Fault), hour(1))).Kind, None)
	same(t, must(c.ReportHealth("a1", updated(1, Fault), hour(1))).Reason, ExcessFaults)

	must(c.ReportHealth("b4", HealthReport{TakenAt: hour(1), Health: Fault}, hour(1)))
	same(t, must(c.CheckIn("b4", hour(0))).Reason, HasFault)
	for i, want := range []Reason{"", "", FailedInstalls} {
		car := fmt.Sprint("b", i)
		same(t, must(c.ReportInstall(car, must(c.CheckIn(car, hour(0))).Offer, Failed, hour(1))).Reason, want)
	}
}

func TestPlacesAreKeptForRareSegments(t *testing.T) {
	c := fleet(t, smallPlan(), 5)
	check(c.Enroll("arctic", "a", "arctic"))
	must(c.CheckIn("a0", hour(0)))
	must(c.CheckIn("a1", hour(0)))
	same(t, must(c.CheckIn("a2", hour(11))).Reason, PlacesReserved)
	same(t, must(c.CheckIn("a2", hour(12))).Kind, Offer)
}

func TestRaisingACapAndRetrying(t *testing.T) {
	c := fleet(t, smallPlan(), 5)
	refused(t, c.RaiseCap("a", 0, 3, "Ines", hour(0)), ErrCapTooLow)
	refused(t, c.AllowRetry("a0", "Ines", hour(0)), ErrNotFailed)
	check(c.RaiseCap("a", 0, 4, "Ines", hour(0)))
	for i := range 4 {
		same(t, must(c.CheckIn(fmt.Sprint("a", i), hour(0))).Offer, 1)
	}
	must(c.ReportInstall("a0", 1, Failed, hour(1)))
	check(c.AllowRetry("a0", "Omar", hour(2)))
	same(t, must(c.CheckIn("a0", hour(2))).Offer, 2)
	same(t, must(c.Orders()), []Order{
		{Person: "Ines", Variant: "a", GivenAt: hour(0), Action: RaiseCapAction, Cap: 4},
		{Person: "Omar", Variant: "a", GivenAt: hour(2), Action: RetryAction, Car: "a0"},
	})
}

func TestStatus(t *testing.T) {
	plan := smallPlan()
	plan.Waves[0] = Wave{Cap: 30, HealthyNeeded: 20}
	plan.Faults.Spare = 9
	c := fleet(t, plan, 28)

	// Each standing gets a different number of cars.
	for i := range 21 {
		car := fmt.Sprint("a", i)
		must(c.CheckIn(car, hour(0)))
		switch {
		case i < 1:
			must(c.ReportInstall(car, 1, Failed, hour(0)))
		case i < 3:
			must(c.ReportHealth(car, updated(48, Fault), hour(48)))
		case i < 6:
			must(c.ReportInstall(car, 1, Installed, hour(0)))
		case i < 10:
			must(c.ReportInstall(car, 1, Installed, hour(48)))
		case i < 15:
			for _, at := range []int{0, 24, 48} {
				must(c.ReportHealth(car, updated(at, Healthy), hour(at)))
			}
		}
	}
	must(c.ReportHealth("a27", HealthReport{TakenAt: hour(47), Health: Healthy}, hour(48)))
	must(c.ReportHealth("a27", HealthReport{TakenAt: hour(48), Health: Fault}, hour(48)))
	must(c.Halt("a", "Omar", hour(48)))

	refused(t, errorOf(c.Status("c", hour(48))), ErrUnknownVariant)
	same(t, must(c.Status("a", hour(48))), Status{
		Limits: plan.Waves[0], PlacesTaken: 21, Successes: 5, Halt: 1, Reason: Ordered,
		Cars:    Census{Failed: 1, Faulty: 2, Silent: 3, Observing: 4, Healthy: 5, Offered: 6, Waiting: 7},
		Updated: Exposure{2, 5 * 48 * 3600}, Baseline: Exposure{1, 3600},
		InstallsTried: 15, InstallsFailed: 1,
		Exposed: Side{Cars: 21, Missing: 10}, Waiting: Side{Cars: 1},
	})
	same(t, must(c.Status("a", hour(73))).Waiting, Side{Cars: 1, Missing: 1})
	for i, standing := range []Standing{"failed", "faulty", "silent", "observing", "healthy", "offered", "waiting"} {
		entries := must(c.CarsWithStanding("a", standing, hour(48)))
		same(t, len(entries), i+1)
		same(t, entries[i].Standing, standing)
	}
}

func TestListsOfCars(t *testing.T) {
	plan := smallPlan()
	plan.MaxSilence = 36 * time.Hour
	c := fleet(t, plan, 0)
	for _, car := range []string{"C", "A", "B"} {
		check(c.Enroll(car, "b", "farm"))
		check(c.SetConsent(car, true))
	}
	must(c.CheckIn("A", hour(0)))
	must(c.ReportInstall("A", 1, Installed, hour(10)))
	same(t, must(c.Car("A", hour(10))).HeardAt, hour(10))
	must(c.ReportHealth("A", updated(18, Healthy), hour(20)))
	must(c.CheckIn("B", hour(30)))
	must(c.ReportInstall("A", 1, Installed, hour(50)))
	must(c.ReportHealth("A", updated(18, Healthy), hour(50)))
	must(c.ReportHealth("A", updated(15, Healthy), hour(50)))
	same(t, must(c.Car("A", hour(56))).IsMissing, false)

	want := []Entry{
		{Car: "C", Variant: "b", Segment: "farm", Standing: WaitingStanding},
		{Car: "A", Variant: "b", Segment: "farm", Standing: SilentStanding,
			HasPlace: true, Offer: 1, WasHeard: true, HeardAt: hour(20), IsMissing: true},
		{Car: "B", Variant: "b", Segment: "farm", Standing: OfferedStanding,
			HasPlace: true, Offer: 1, WasHeard: true, HeardAt: hour(30)},
	}
	same(t, must(c.Cars("b", hour(57))), want)
	same(t, must(c.MissingCars("b", hour(57))), want[1:2])
	same(t, must(c.CarsWithStanding("b", OfferedStanding, hour(57))), want[2:])
	same(t, must(c.Car("A", hour(57))), want[1])
	same(t, must(c.Cars("a", hour(57))), nil)

	refused(t, errorOf(c.Car("D", hour(57))), ErrUnknownCar)
	refused(t, errorOf(c.Cars("c", hour(57))), ErrUnknownVariant)
	refused(t, errorOf(c.MissingCars("\xff", hour(57))), ErrBadText)
	refused(t, errorOf(c.CarsWithStanding("b", "", hour(57))), ErrUnknownStanding)
	refused(t, errorOf(c.CarsWithStanding("b", "missing", hour(57))), ErrUnknownStanding)
}

// lossyFleet has reached hour 48. In each variant 100 cars got offers, and 100 are waiting. Since
// hour 0, 12 of the first 100 have been lost in "a", and 11 in "b".
func lossyFleet(t *testing.T, missing *MissingAllowance) *Campaign {
	plan := smallPlan()
	plan.Waves, plan.MaxSilence, plan.Missing = []Wave{{Cap: 100, HealthyNeeded: 75}}, 36*time.Hour, missing
	c := fleet(t, plan, 200)
	for variant, lost := range map[string]int{"a": 12, "b": 11} {
		for i := range 200 {
			car := fmt.Sprint(variant, i)
			if i < 100 {
				must(c.CheckIn(car, hour(0)))
			}
			for at := 0; at <= 48 && i >= lost; at += 24 {
				must(c.ReportHealth(car, HealthReport{TakenAt: hour(at), RunsUpdate: i < 100, Health: Healthy}, hour(at)))
			}
		}
	}
	return c
}

func TestMissingCarsHalt(t *testing.T) {
	c := lossyFleet(t, &MissingAllowance{Percent: 150, Spare: 4, UsualShare: 5})
	same(t, must(c.Review(hour(48))), []Decision{
		{Kind: Halt, Variant: "a", Halt: 1, Reason: "missing cars"},
		{Kind: Widen, Variant: "b", Wave: 1},
	})
	same(t, must(c.Status("a", hour(48))).Reason, MissingCars)
	same(t, must(c.Resume("a", 1, "Ines", hour(49))), Decision{})
	same(t, len(must(c.MissingCars("a", hour(49)))), 12)
	same(t, must(c.Review(hour(49))), []Decision{{Kind: Widen, Variant: "a", Wave: 1}})

	same(t, must(lossyFleet(t, nil).Review(hour(48)))[0].Kind, Widen)
	plan := smallPlan()
	plan.Missing = &MissingAllowance{UsualShare: 101}
	refused(t, c.AddVariant("c", plan), ErrBadShare)
}

func TestReviewsAtOnceHaltOnceAndListTheSameCars(t *testing.T) {
	c := lossyFleet(t, &MissingAllowance{Percent: 150, Spare: 4, UsualShare: 5})
	var decisions, listed atomic.Int64
	var group sync.WaitGroup
	for range 8 {
		group.Go(func() {
			must(c.ReportInstall("a0", 1, Dropped, hour(48)))
			decisions.Add(int64(len(must(c.Review(hour(48))))))
			listed.Add(int64(len(must(c.MissingCars("a", hour(48))))))
		})
	}
	group.Wait()
	same(t, []int64{decisions.Load(), listed.Load()}, []int64{2, 8 * 12})
	same(t, must(c.Status("a", hour(48))).Halt, 1)
}

func TestARestartKeepsHaltsAndOffers(t *testing.T) {
	before := fleet(t, smallPlan(), 5)
	for _, car := range []string{"a0", "a1", "a2"} {
		must(before.CheckIn(car, hour(0)))
	}
	must(before.Halt("b", "Omar", hour(0)))
	snapshot := must(before.Save())
	before.Close()
	refused(t, errorOf(Load(nil)), ErrBadSnapshot)
	refused(t, errorOf(Load(snapshot[1:])), ErrBadSnapshot)

	c := must(Load(snapshot))
	defer c.Close()
	clear(snapshot)
	same(t, must(c.CheckIn("a0", hour(1))).Offer, 1)
	same(t, must(c.CheckIn("a3", hour(1))).Reason, WaveFull)
	same(t, must(c.CheckIn("b0", hour(1))).Reason, Halted)
}

func lapsingPlan(life time.Duration) Plan {
	plan := smallPlan()
	plan.Waves, plan.MaxSilence, plan.OfferLife = []Wave{{Cap: 2, HealthyNeeded: 2}}, 36*time.Hour, life
	return plan
}

func TestAnOfferSaysWhenItsLifeEnds(t *testing.T) {
	c := fleet(t, lapsingPlan(72*time.Hour), 1)
	for _, at := range []int{0, 72} {
		same(t, must(c.CheckIn("a0", hour(at))), Decision{Kind: Offer, Offer: 1, CanLapse: true, EndsAt: hour(72)})
	}
	same(t, must(c.CheckIn("a0", hour(73))), Decision{Kind: Defer, Reason: "offer lapsed"})
	same(t, must(fleet(t, lapsingPlan(0), 1).CheckIn("a0", hour(0))), Decision{Kind: Offer, Offer: 1})
	for _, life := range []time.Duration{-time.Hour, -time.Nanosecond, time.Nanosecond} {
		refused(t, c.AddVariant("c", lapsingPlan(life)), ErrBadDuration)
	}
}

func TestCarsRacingForLapsedPlacesFillTheCapExactly(t *testing.T) {
	plan := lapsingPlan(72 * time.Hour)
	plan.Waves[0].Cap = 100
	c := fleet(t, plan, 300)
	for i := range 100 {
		must(c.CheckIn(fmt.Sprint("a", i), hour(0)))
	}

	// The first 40 show that they never installed, 8 times each. The other 60 with offers are silent.
	var group sync.WaitGroup
	for range 8 {
		group.Go(func() {
			for i := range 40 {
				car := fmt.Sprint("a", i)
				must(c.ReportHealth(car, HealthReport{TakenAt: hour(96), Health: Healthy}, hour(96)))
				if decision := must(c.CheckIn(car, hour(96))); decision.Reason != OfferLapsed {
					t.Errorf("%s got %+v", car, decision)
				}
				must(c.CheckIn(fmt.Sprint("a", 100+i), hour(96)))
				must(c.CheckIn(fmt.Sprint("a", 200+i), hour(96)))
			}
		})
	}
	group.Wait()
	same(t, must(c.Status("a", hour(96))).Cars, Census{Offered: 100, Waiting: 200})
	same(t, must(c.Car("a99", hour(96))).HasPlace, true)
}

func TestLateResultsRacingWithCheckInsFillTheCapExactly(t *testing.T) {
	plan := lapsingPlan(72 * time.Hour)
	plan.Waves[0].Cap = 100
	c := fleet(t, plan, 300)
	for i := range 100 {
		must(c.CheckIn(fmt.Sprint("a", i), hour(0)))
	}
	for i := range 100 {
		report := HealthReport{TakenAt: hour(73), Health: Healthy}
		must(c.ReportHealth(fmt.Sprint("a", i), report, hour(73)))
	}

	// All 100 had installed, and their results race with 40 new cars for the lapsed places.
	var group sync.WaitGroup
	for range 8 {
		group.Go(func() {
			for i := range 100 {
				must(c.ReportInstall(fmt.Sprint("a", i), 1, Installed, hour(74)))
				must(c.CheckIn(fmt.Sprint("a", 100+i%40), hour(74)))
			}
		})
	}
	group.Wait()
	same(t, must(c.Status("a", hour(74))).PlacesTaken, 100)
	same(t, must(c.CheckIn("a200", hour(74))).Reason, WaveFull)
}
