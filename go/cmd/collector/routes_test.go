package main

import (
	"bytes"
	"io"
	"net/http"
	"net/http/httptest"
	"strings"
	"testing"
	"testing/iotest"
	"time"

	"pageload"
)

func TestAMalformedRequestRecordsNothing(t *testing.T) {
	tracker, err := pageload.New(testConfig, time.Now())
	if err != nil {
		t.Fatal(err)
	}
	for name, body := range map[string]string{
		"cut off":       "[" + oneLoad,
		"no time":       "[" + oneLoad + `, {"region": "eu"}]`,
		"time overflow": "[" + oneLoad + `, {"region": "eu", "took": "9999999h"}]`,
		"too large":     "[" + oneLoad + strings.Repeat(" ", maxBodyBytes) + "]",
	} {
		response := httptest.NewRecorder()
		routes(tracker).ServeHTTP(response, httptest.NewRequest("POST", "/loads", strings.NewReader(body)))
		if response.Code != http.StatusBadRequest {
			t.Errorf("%s: got %d", name, response.Code)
		}
	}
	if reports, err := tracker.Finish(); reports != nil || err != nil {
		t.Errorf("got %v and %v", reports, err)
	}
}

func TestAnUnknownFieldIsIgnored(t *testing.T) {
	tracker, err := pageload.New(testConfig, time.Now())
	if err != nil {
		t.Fatal(err)
	}
	const misspelled = `{"region": "eu", "took": "30s", "timedOut": true}`
	response := httptest.NewRecorder()
	routes(tracker).ServeHTTP(response, httptest.NewRequest("POST", "/loads", strings.NewReader("["+misspelled+","+misspelled+"]")))

	reports, err := tracker.Finish()
	if response.Body.String() != "accepted 2 of 2\n" || err != nil || len(reports) != 1 {
		t.Fatal(response.Body, reports, err)
	}
	if all := reports[0].Overall; all.Count != 2 || all.Timeouts != 0 || all.Estimates[0].String() != "p50 30s to 30s" {
		t.Errorf("got %+v", all)
	}
}

var noon = time.Date(2027, 1, 8, 12, 0, 0, 0, time.UTC)

func siteConfig() pageload.Config {
	config := testConfig
	config.Regions = []string{"eu", "us", "asia", "africa"}
	config.MaxLateness, config.MaxLead, config.MemoryLimit = 0, 0, 1<<30
	return config
}

// largestParcel has a load in every bucket of every region.
func largestParcel(t *testing.T, name string, at time.Time) (parcel []byte) {
	config := siteConfig()
	config.Name, config.Send = name, func(bytes []byte) { parcel = bytes }
	sender, err := pageload.New(config, at)
	if err != nil {
		t.Fatal(err)
	}
	var batch []pageload.Measurement
	for _, region := range config.Regions {
		for doubling := range 56 {
			for took := range time.Duration(256) {
				batch = append(batch, pageload.Measurement{Region: region, At: at, LoadTime: took << doubling})
			}
		}
	}
	sender.RecordAll(batch)
	sender.Finish()
	return parcel
}

func TestAPostedParcelIsTakenOrGivenAReason(t *testing.T) {
	config := siteConfig()
	config.Sources = []string{"a", "b", "c"}
	receiver, err := pageload.New(config, noon)
	if err != nil {
		t.Fatal(err)
	}
	expect := func(body io.Reader, status int, reply string) {
		t.Helper()
		response := httptest.NewRecorder()
		routes(receiver).ServeHTTP(response, httptest.NewRequest("POST", "/parcels", body))
		if response.Code != status || !strings.Contains(response.Body.String(), reply) {
			t.Errorf("got %d %q, want %d %q", response.Code, response.Body, status, reply)
		}
	}

	good := largestParcel(t, "a", noon)
	if most, err := receiver.MaxParcelSize(); int64(len(good)) != most || most <= maxBodyBytes {
		t.Errorf("a parcel has %d bytes, but got %d and %v", len(good), most, err)
	}
	expect(io.MultiReader(bytes.NewReader(good), strings.NewReader("+")), http.StatusRequestEntityTooLarge, "so large")
	expect(iotest.ErrReader(io.ErrUnexpectedEOF), http.StatusRequestTimeout, "EOF")
	expect(bytes.NewReader(good[1:]), http.StatusUnprocessableEntity, "damaged")
	expect(bytes.NewReader(largestParcel(t, "d", noon)), http.StatusUnprocessableEntity, "unknown source")
	expect(bytes.NewReader(largestParcel(t, "a", noon.Add(-time.Second))), http.StatusUnprocessableEntity, "behind")
	expect(bytes.NewReader(largestParcel(t, "a", noon.Add(time.Second))), http.StatusTooEarly, "ahead")
	expect(bytes.NewReader(good), http.StatusOK, "accepted")
	expect(bytes.NewReader(good), http.StatusUnprocessableEntity, "already taken")

	reports, err := receiver.Finish()
	if err != nil || len(reports) != 1 {
		t.Fatal(reports, err)
	}
	var out strings.Builder
	printReport(&out, reports[0], config.Regions)
	if !strings.Contains(out.String(), "Z (partial) missing a, b, c\n  overall  loads 57344 ") {
		t.Errorf("got\n%s", &out)
	}
	expect(bytes.NewReader(good), http.StatusServiceUnavailable, "closed")
}

func TestAParcelThatFindsNoRoomMayBeTriedAgain(t *testing.T) {
	config := siteConfig()
	config.Sources, config.MemoryLimit = []string{"a"}, 64<<10
	receiver, err := pageload.New(config, noon)
	if err != nil {
		t.Fatal(err)
	}
	defer receiver.Close()

	var last *httptest.ResponseRecorder
	config.Sources, config.Name, config.Send = nil, "a", func(parcel []byte) {
		last = httptest.NewRecorder()
		routes(receiver).ServeHTTP(last, httptest.NewRequest("POST", "/parcels", bytes.NewReader(parcel)))
	}
	for i := range time.Duration(200) {
		run, err := pageload.New(config, noon.Add(i*time.Microsecond))
		if err != nil {
			t.Fatal(err)
		}
		run.Record(pageload.Measurement{Region: "eu", At: noon})
		run.Finish()
	}
	if last.Code != http.StatusTooManyRequests || isFinalRefusal(last.Code) || !strings.Contains(last.Body.String(), "no room") {
		t.Errorf("got %d %q", last.Code, last.Body)
	}
}
