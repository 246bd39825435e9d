package main

import (
	"bytes"
	"fmt"
	"io"
	"strings"
	"text/tabwriter"
	"time"

	"pageload"
)

// printReport writes once, so that there's just one error to look at.
func printReport(out io.Writer, report pageload.Report, regions []string) error {
	var text bytes.Buffer
	table := tabwriter.NewWriter(&text, 0, 0, 2, ' ', 0)
	fmt.Fprint(table, report.Start.Format(time.RFC3339), " to ", report.End.Format(time.RFC3339))
	if report.Partial {
		fmt.Fprint(table, " (partial)")
	}
	if len(report.Missing) > 0 {
		fmt.Fprint(table, " missing ", strings.Join(report.Missing, ", "))
	}
	fmt.Fprintln(table)

	printSummary(table, "overall", report.Overall)
	for _, region := range regions {
		printSummary(table, region, report.Regions[region])
	}
	table.Flush()
	_, err := text.WriteTo(out)
	return err
}

func printSummary(table io.Writer, name string, summary pageload.Summary) {
	fmt.Fprintf(table, "  %s\tloads %d\ttimeouts %d\terror %g%%",
		name, summary.Count, summary.Timeouts, 100*summary.RelativeError)
	for _, estimate := range summary.Estimates {
		fmt.Fprint(table, "\t", estimate)
	}
	fmt.Fprintln(table)
}
